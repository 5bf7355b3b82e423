// What a fill mustn't hide. There are two rules, one for what's wholly inside it and one for newer
// paint. fills.stet keeps what it can of them by putting inks in order, and steps.stet the rest.
//
// Here and in steps.stet, a `color` is any ink of paint that has been poured into.
import ./ink { Ink, MarkedInk }

// A fill hides nothing of its own mark that's wholly inside it, and a color hides no paint that is.
// Among the inks of one mark, that comes to just `Ink.surrounds`.
pub fn gives_way_to_inner(fill: MarkedInk, other: MarkedInk) -> Bool {
  may_give_way(fill, other) and fill.ink.surrounds(other.ink)
}

fn may_give_way(fill: MarkedInk, other: MarkedInk) -> Bool {
  fill.mark == other.mark or (fill.is_poured_paint() and other.is_paint)
}

// A color hides no paint that's newer than its line, unless the first rule puts it on top of that.
pub fn gives_way_to_newer(color: MarkedInk, other: MarkedInk) -> Bool {
  color.is_poured_paint()
    and other.is_paint
    and other.is_newer_than(color)
    and not gives_way_to_inner(other, color)
}

// Whether an ink is a color, and has to give way by either rule.
pub fn color_gives_way(color: MarkedInk, other: MarkedInk) -> Bool {
  color.is_poured_paint() and (gives_way_to_newer(color, other) or gives_way_to_inner(color, other))
}

// As much of the first rule as order alone can keep. A mark's inks can change layers to suit each
// other, but another mark's can't, so that has to be on the same layer already.
pub fn gives_way_by_order(fill: MarkedInk, other: MarkedInk) -> Bool {
  may_give_way(fill, other)
    and (fill.mark == other.mark or fill.ink.layer.depth() == other.ink.layer.depth())
    and fill.ink.surrounds(other.ink)
}

// Whether the color's line lies partly on the same part as the other ink. A blanket over the body
// and a leg is all one piece, so the leg doesn't hide a spot of the body's that's on the blanket.
// But what's on a far leg stays behind.
pub fn shares_part_with(color: Ink, other: Ink) -> Bool {
  not other.layer.stays_behind()
    and color.form is :color(runs)
    and runs.any(run => other.layer == :on(run.part))
}
