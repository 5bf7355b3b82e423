// What the page calls each kind of mark, and what the buffalo has to say about it.
import ./marks/attachment { Kind }
import ./marks/outfit { Outcome, Poured }
import ./marks/stroke { Crayon }

pub table title(kind: Kind) -> Str {
  :skin    => "Paint"
  :dangle  => "Dangle"
  :cord    => "Cord"
  :bird    => "Bird"
  :scenery => "Scenery"
}

pub table how_to_make(kind: Kind) -> Str {
  :skin    => "Draw on the hide, and it stretches."
  :dangle  => "Touch at one end, and it swings."
  :cord    => "Join two parts, and it sags."
  :bird    => "Sit a little circle on the back, and it hops."
  :scenery => "Miss the buffalo, and it stays put."
}

table grumbles(kind: Kind) -> [Str; 3] {
  :skin    => ["That had better wash off.", "I was fine being gray.", "That tickles. Stop it."]
  :dangle  => ["I am not a coat hook.", "Must it swing like that?", "Something is following me."]
  :cord    => ["Oh good. I'm a washing line.", "I hope that's not a knot.", "Is it somebody's birthday?"]
  :bird    => ["No passengers, please.", "It has wings. It could fly.", "I am not a bus."]
  :scenery => ["Missed me.", "Yes. Draw over there.", "That one I like."]
}

pub data Remark { label: Text = "", grumble: Text }

// `count` is how many marks of that kind there are, so that the buffalo doesn't repeat itself.
pub fn remark_on(outcome: Outcome, count: Int) -> Remark {
  match outcome {
    :made(kind) => Remark {
      label: "{title(kind)}!",
      grumble: grumbles(kind)[(count - 1).floor_mod(3)],
    }
    :joined(kind) => Remark {
      label: "Added to the {title(kind).lower_ascii()}!",
      grumble: "Oh. There's more.",
    }
  }
}

const coat_grumbles = [
  "Gray went with everything.",
  "I already had a coat.",
  "That's cold. And wet.",
]

const shape_grumbles = ["At least it's inside the lines.", "Now it's heavier.", "Mind the drips."]

pub fn remark_on_pour(poured: Poured, crayon: Crayon) -> Remark {
  match poured {
    :shape(kind) => Remark {
      label: "{crayon.label} {title(kind).lower_ascii()}!",
      grumble: shape_grumbles[(Int(kind) + Int(crayon)) % 3],
    }
    :coat(part) => Remark {
      label: "{crayon.label} {part.label}!",
      grumble: coat_grumbles[(Int(part) + Int(crayon)) % 3],
    }
  }
}
