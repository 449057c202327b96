// Locates an event before and after an edit, and sets each pick's two residuals side by side.
import ./locator { Network, Origin, Seconds }
import ./picks { Event, Pick, has_distinct_ids }
import ./sheet

// The old origin is none if the event had too few picks to locate.
pub data Comparison { old_origin: Origin?, new_origin: Origin, rows: List<Row> }

pub data Row { pick: Pick, history: History, old_residual: Seconds?, new_residual: Seconds? }

pub type History = kept(was: Pick) | added | dropped

pub fn Row.change(self) -> Seconds? {
  claim (result is none) == (@old_residual is none or @new_residual is none)
  claim if result is some(change) and @old_residual is some(before) {
    @new_residual == before + change
  }

  (try @new_residual) - (try @old_residual)
}

// The rows are the edited picks in the sheet's order, and then those that were dropped.
pub fn compare(network: Network, event: Event, edited: Event) -> Comparison {
  proved require sheet.is_sound(edited.picks, network.stations)

  // The new origin is located from the edited picks and depth. The old one is located from the
  // event's depth and its picks on listed channels, and is missing only if those are too few.
  claim identical(result.new_origin, network.locate(edited.picks, edited.depth))
  spec listed = event.picks.filter(pick => sheet.is_listed(pick, network.stations))
  claim (result.old_origin is not none) == locator.is_locatable(listed)
  claim if result.old_origin is some(origin) {
    identical(origin, network.locate(listed, event.depth))
  }

  // Neither origin is held at any depth but its own file's or sheet's.
  claim locator.is_held_at(result.new_origin, edited.depth)
  claim if result.old_origin is some(origin) { locator.is_held_at(origin, event.depth) }

  // Each edited pick has a row, with its residual at the new origin. If the event had that pick,
  // the old residual is that of the event's version, at the old origin.
  claim result.rows.size >= edited.picks.size
  claim every at, pick in edited.picks {
    result.rows[at].pick == pick
      and result.rows[at].new_residual == network.residual(result.new_origin, pick)
  }

  claim every at, pick in edited.picks {
    match result.rows[at].history {
      :kept(was) => event.picks.has(was)
        and was.id == pick.id
        and if result.old_origin is some(origin) {
          result.rows[at].old_residual == network.residual(origin, was)
        } else {
          result.rows[at].old_residual is none
        }
      :added => result.rows[at].old_residual is none
        and every other in event.picks { other.id != pick.id }
      :dropped => false
    }
  }

  // The other rows are the event's picks that the sheet no longer has, each once and in order. They
  // have no new residual, and an old one if there's an old origin and their channel is listed.
  spec gone = event.picks.filter(pick => every other in edited.picks { other.id != pick.id })
  claim result.rows.size == edited.picks.size + gone.size
  claim every at, pick in gone {
    row = result.rows[edited.picks.size + at]
    row.pick == pick
      and row.history == :dropped
      and row.new_residual is none
      and if result.old_origin is some(origin) and sheet.is_listed(pick, network.stations) {
        row.old_residual == network.residual(origin, pick)
      } else {
        row.old_residual is none
      }
  }

  // If nothing was edited, nothing changes.
  claim if edited == event {
    result.old_origin is some(origin) and identical(origin, result.new_origin)
  }

  claim if edited == event and has_distinct_ids(event.picks) {
    every row in result.rows {
      row.new_residual is not none and row.old_residual == row.new_residual
    }
  }

  prove if edited == event { edited.picks == event.picks and edited.depth == event.depth }
  prove if edited == event {
    event.picks.filter(pick => network.stations.lists(pick.id)) == edited.picks
  }

  old_origin = origin_of(network, event)
  new_origin = network.locate(edited.picks, edited.depth)

  kept_or_added = edited.picks.map(pick => {
    was = event.picks.first_where(other => other.id == pick.id)
    Row {
      pick,
      history: if was is some(earlier) { :kept(earlier) } else { :added },
      old_residual: if was is some(earlier) {
        old_residual(network, old_origin, earlier)
      } else {
        none
      },
      new_residual: network.residual(new_origin, pick),
    }
  })

  left_out = event.picks.filter(pick => not edited.picks.any(other => other.id == pick.id))
  prove left_out == gone
  prove if edited.picks == event.picks { left_out.is_empty() } by {
    prove every pick in event.picks { edited.picks.any(other => other.id == pick.id) }
  }

  dropped = left_out.map(pick => Row {
    pick,
    history: :dropped,
    old_residual: old_residual(network, old_origin, pick),
    new_residual: none,
  })

  prove if edited.picks == event.picks and has_distinct_ids(event.picks) {
    every at, pick in edited.picks { kept_or_added[at].history == :kept(pick) }
  }

  Comparison { old_origin, new_origin, rows: kept_or_added + dropped }
}

// Locates the picks on listed channels, unless they're too few. An event may have the very mistakes
// that the analyst came to mend, such as an unlisted channel.
pub fn origin_of(network: Network, event: Event) -> Origin? {
  spec listed = event.picks.filter(pick => sheet.is_listed(pick, network.stations))
  claim (result is not none) == locator.is_locatable(listed)
  claim if result is some(origin) { identical(origin, network.locate(listed, event.depth)) }

  placed = event.picks.filter(pick => network.stations.lists(pick.id))
  if locator.is_locatable(placed) { network.locate(placed, event.depth) } else { none }
}

// The origin of a sound sheet is that of any other with the same picks and depth.
pub proof fn order_is_ignored(network: Network, other: Event, edited: Event) {
  require sheet.is_sound(edited.picks, network.stations), edited.is_same_as(other)
  claim if origin_of(network, other) is some(origin) and locator.is_locatable(edited.picks) {
    identical(origin, network.locate(edited.picks, edited.depth))
  }

  prove every pick in other.picks { edited.picks.has(pick) }
  prove other.picks.filter(pick => sheet.is_listed(pick, network.stations)) == other.picks
}

fn old_residual(network: Network, origin: Origin?, pick: Pick) -> Seconds? {
  if network.stations.lists(pick.id) { network.residual(try origin, pick) } else { none }
}
