// Two servers play the same game, and one has a private draft that the other lacks.
import random
import server/scenarios
import ../main { exchange, planners, restart, send, token_of, with_patrols, without_times }

with scenarios

fn pick(edit rng: random.Rng, words: [Str]) -> Text { words[rng.below(words.size)] }

// Everyone uses the same few names, so that they often ask about what's in another's draft.
fn random_draft_line(edit rng: random.Rng) -> Text {
  duty = pick(edit rng, ["late", "early", "raid", "court"])
  officer = pick(edit rng, ["pc1", "pc2", "pc3"])
  date = pick(edit rng, ["2027-03-01", "2027-03-02"])
  from = pick(edit rng, ["06:00", "14:00"])
  posts = pick(edit rng, ["", "", "driver", "medic any", "@{officer}"])
  match rng.below(16) {
    0..=4 => "DUTY {duty} {date}T{from} {date}T22:00 {posts}"
    5..=9 => "ASSIGN {duty} {officer}"
    10..=11 => "UNASSIGN {duty} {officer}"
    12 => "CANCEL {duty}"
    13 => "DROP {duty}"
    14 => "DROP {duty} {officer}"
    else => "DISCARD"
  }
}

fn random_line(edit rng: random.Rng) -> Text {
  match rng.below(14) {
    0 => "OFFICER {pick(edit rng, ["pc1", "pc2", "pc3"])} {pick(edit rng, ["", "driver medic"])}"
    1 => "RULES 2027-03-01 {pick(edit rng, ["8h", "17h"])} {pick(edit rng, ["8h", "16h"])} 60h"
    2..=4 => "PUBLISH"
    5 => "DISCARD"
    6..=7 => "{pick(edit rng, ["ABSENT", "PRESENT"])} {pick(edit rng, ["pc1", "pc2"])} 2027-03-01 2027-03-02"
    else => random_draft_line(edit rng)
  }
}

// Asks all that can be asked, in a roster that has had `count` publications or fewer.
fn every_query(count: Int) -> Text {
  var lines = "DRAFT\nCHECK\nOFFICERS\nRULES\n"
  for date in ["2027-03-01", "2027-03-02"] { lines.add("ROSTER {date}\nPREVIEW {date}\n") }
  for number in 1..=3 { lines.add("SHIFTS pc{number} 2027-03-01 2027-03-02\n") }
  lines.add("GAPS 2027-03-01 2027-03-02\nABSENCES 2027-03-01 2027-03-02\n")
  for duty in ["late", "early", "raid", "court"] { lines.add("FREE {duty}\n") }
  for number in 1..=count { lines.add("PUBLICATION {number}\n") }
  lines
}

// Plays one game, and returns every reply and notice that anyone but Ann is sent. The seed settles
// what everyone does, but Ann's lines are only sent if `does_ann_draft`.
fn heard_by_others(seed: u32, does_ann_draft: Bool) -> List<Text> {
  others = planners[1..]
  var rng = random.new(seed), heard = List<Text>()
  with_patrols(() => {
    for _ in 0..25 {
      secret = "{random_draft_line(edit rng)}\n{random_draft_line(edit rng)}"
      if does_ann_draft { _ = send("ann", secret) }

      actor = others[rng.below(others.size)]
      heard.append(exchange(actor, "{random_line(edit rng)}\n{random_line(edit rng)}\n"))
      for other in others { heard.append(exchange(other, every_query(0))) }
    }

    restart()
    for other in others {
      heard.append(exchange("{other}-after", "LOGIN {token_of(other)}\n{every_query(54)}"))
    }
  })

  without_times(heard)
}

test "no reply or notice depends on another planner's draft" {
  set_time_limit(120s)
  seed = u32(each(0..8))
  heard = heard_by_others(seed, does_ann_draft: false)
  expect heard_by_others(seed, does_ann_draft: true) == heard
  expect ["* BROKEN", "* PUBLISHED 4", "ERR missing"].all(kind => {
    heard.any(line => line.starts_with(kind))
  })
}
