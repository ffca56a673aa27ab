// The passes that lead from past races to a starter that's known to give them back.
import system
import ./chosen_names { Renames }
import ./draft { Findings }
import ./facts { Facts }
import ./marking
import ./past_races { Race }
import ./quorum { Quorum }
import ./renaming
import ./round_trip
import ./starter { Match, Starter }
import ./trees { Entry }

pub fn distill(races: [Race], quorum: Quorum, chosen: Renames = Renames()) -> Starter {
  require races.size == quorum.races
  claim if succeeds {
    starter.is_matched(result.tree, [], result.matches) and starter.all_meet(result.matches, quorum)
  }

  claim if succeeds {
    every race in 0..races.size { round_trip.reproduces(result, race, races[race].tree) }
  }

  tops = races.map(race => Frozen.of(Entry { mode: 0o700, body: :folder(race.tree) }))
  nothing_known = List.filled(races.size, Frozen.of(Facts.new()))
  first_look = look(tops, quorum, nothing_known)
  known = past_races.facts_of(races, first_look.races)
  made = with_names_that_fit(tops, quorum, known, Findings { items: first_look.items }, chosen)
  round_trip.check(made, races)
  made
}

fn look(tops: [Frozen<Entry>], quorum: Quorum, known: [Frozen<Facts>]) -> Starter {
  past = draft.make(tops, quorum, known)
  starter.make(past, marking.mark(past))
}

const max_name_bytes = 255  // This is Linux's limit.

fn name_of(matched: Match) -> Str { matched.path.cut_last('/').1 else matched.path }

fn is_crowded(matched: Match) -> Bool {
  system.raw_name_bytes(name_of(matched)).size > max_name_bytes
}

// How long a name is shows only once its blanks are named. One that's too long becomes one blank.
// The renames come last, so that they can't change what's matched or what the other blanks are.
fn with_names_that_fit(
  tops: [Frozen<Entry>],
  quorum: Quorum,
  known: [Frozen<Facts>],
  take found: Findings,
  chosen: Renames,
) -> Starter {
  claim if succeeds {
    starter.is_matched(result.tree, [], result.matches) and starter.all_meet(result.matches, quorum)
  }

  loop {
    past = draft.make(tops, quorum, known, found)
    marked = marking.mark(past)
    made = starter.make(past, marked)
    crowded = made.matches.filter(matched => is_crowded(matched))
    if crowded.is_empty() {
      if chosen.is_empty() { return made }
      renamed = starter.make(past, renaming.rename(past, marked, chosen))
      check_still_fits(made, renamed, chosen)
      return renamed
    }

    for matched in crowded {
      first = matched.group.members[0]
      if not found.crowded.add((first.race, first.path)) { panic("a name of one blank is short") }
    }
  }
}

// The two starters are made from one draft, so their matches are in the same order.
fn check_still_fits(made: Starter, renamed: Starter, chosen: Renames) {
  for index, after in renamed.matches {
    before = made.matches[index]
    if is_crowded(after) {
      fail chosen_names.refusal(
        chosen,
        chosen_names.names_in(name_of(before)),
        :long_name(before.path),
      )
    }

    // A document that its markers make too large to read would be left empty.
    if after.is_stand_in and not before.is_stand_in {
      var names = List<Text>()
      trees.walk(made.tree, (path, entry) => {
        if path == before.path and entry.body.words() is some(text) {
          names = chosen_names.names_in(text)
        }
      })

      fail chosen_names.refusal(chosen, names, :large_document(before.path))
    }
  }
}
