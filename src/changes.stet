// Locates an event before and after an edit, and sets each pick's two residuals side by side.
import ./locator { Network, Origin, Seconds }
import ./picks { Pick }
import ./sheet

// The old origin is none if the event had too few picks to locate.
pub data Comparison { old_origin: Origin?, new_origin: Origin, rows: List<Row> }

pub data Row { pick: Pick, history: History, old_residual: Seconds?, new_residual: Seconds? }

pub type History = kept(was: Pick) | added | dropped

pub fn Row.change(self) -> Seconds? { (try @new_residual) - (try @old_residual) }

// The rows are the edited picks in the sheet's order, and then those that were dropped.
pub fn compare(network: Network, event: [Pick], edited: [Pick]) -> Comparison {
  proved require sheet.is_sound(edited, network.stations)

  // The event may have the very mistakes that the analyst came to mend, such as an unlisted
  // channel.
  placed = event.filter(pick => network.stations.lists(pick.id))
  old_origin = if locator.is_locatable(placed) { network.locate(placed) } else { none }
  new_origin = network.locate(edited)

  kept_or_added = edited.map(pick => {
    was = event.first_where(other => other.id == pick.id)
    Row {
      pick,
      history: if was is some(earlier) { :kept(earlier) } else { :added },
      old_residual: if was is some(earlier) {
        old_residual(network, old_origin, earlier)
      } else {
        none
      },
      new_residual: network.residual(new_origin, pick),
    }
  })

  dropped = event.filter(pick => not edited.any(other => other.id == pick.id)).map(pick => Row {
    pick,
    history: :dropped,
    old_residual: old_residual(network, old_origin, pick),
    new_residual: none,
  })

  Comparison { old_origin, new_origin, rows: kept_or_added + dropped }
}

fn old_residual(network: Network, origin: Origin?, pick: Pick) -> Seconds? {
  if network.stations.lists(pick.id) { network.residual(try origin, pick) } else { none }
}
