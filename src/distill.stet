// The passes that lead from past races to a starter that's known to give them back.
import ./chosen_names { Renames }
import ./draft { Draft, Findings, ItemValues }
import ./facts { Facts }
import ./marking { Marking }
import ./past_races { Race }
import ./quorum { Quorum }
import ./renaming
import ./round_trip
import ./starter { Starter }
import ./trees { Entry }

pub fn distill(races: [Race], quorum: Quorum, chosen: Renames = Renames()) -> Starter {
  require races.size == quorum.races
  claim if succeeds {
    starter.is_matched(result.tree, [], result.matches) and starter.all_meet(result.matches, quorum)
  }

  claim if succeeds {
    every race in 0..races.size { round_trip.reproduces(result, race, races[race].tree) }
  }

  tops = races.map(race => Frozen.of(Entry { mode: 0o700, body: :folder(race.tree) }))
  (known, items) = first_look(races, tops, quorum)
  guessed = with_names_that_fit(tops, quorum, known, Findings { items })
  made = with_renames(guessed, chosen)
  round_trip.check(made, races)
  made
}

// Lines the races up with nothing known about them, to learn each one's facts and its items'
// values.
fn first_look(
  races: [Race],
  tops: [Frozen<Entry>],
  quorum: Quorum,
) -> (List<Frozen<Facts>>, ItemValues) {
  past = draft.make(tops, quorum, List.filled(races.size, Frozen.of(Facts.new())))
  rows = marking.mark(past).values(past.rows)
  items = Map.of_pairs(past.item_rows().map((item, row) => (item, rows[row].blanks)))
  (past_races.facts_of(races, rows[..races.size]), items)
}

// A starter with the names that were guessed, and what it was written from.
type Guessed { past: Draft, marked: Marking, made: Starter }
  claim marking.spells_places(@past, @marked) and marking.shares_rightly(@past, @marked)
  claim starter.is_matched(@made.tree, [], @made.matches)

spec fn Guessed.meets(self, quorum: Quorum) -> Bool {
  starter.all_meet(@made.matches, quorum)
    and every node in @past.nodes { draft.meets(node, quorum) }
}

// How long a name is shows only once its blanks are named. One that's too long becomes one blank.
fn with_names_that_fit(
  tops: [Frozen<Entry>],
  quorum: Quorum,
  known: [Frozen<Facts>],
  take found: Findings,
) -> Guessed {
  claim result.meets(quorum)

  loop {
    past = draft.make(tops, quorum, known, found)
    marked = marking.mark(past)
    made = starter.make(past, marked)
    crowded = made.matches.filter(matched => matched.is_crowded())
    if crowded.is_empty() { return Guessed { past, marked, made } }

    for matched in crowded {
      first = matched.group.members[0]
      if not found.crowded.add(first.id()) { panic("a name of one blank is short") }
    }
  }
}

// The renames come last, so that they can't change what's matched or what the other blanks are.
fn with_renames(take guessed: Guessed, chosen: Renames) -> Starter {
  claim if succeeds { starter.is_matched(result.tree, [], result.matches) }
  claim if succeeds {
    every quorum: Quorum {
      if (old guessed).meets(quorum) { starter.all_meet(result.matches, quorum) }
    }
  }

  Guessed { past, marked, made } = take guessed
  if chosen.is_empty() { return made }

  renamed = starter.make(past, renaming.rename(past, marked, chosen))
  renaming.check_still_fits(made, renamed, chosen)
  renamed
}
