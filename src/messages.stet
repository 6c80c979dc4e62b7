// What the user is told about each of the program's failures.
import ./beds
import ./design
import ./geometry { mm }
import ./hierarchy
import ./saving
import ./tiers

pub fn bad_outline(mistake: hierarchy.OutlineError) -> Text {
  match mistake {
    :empty => "the outline has no names"
    :bad_line(number, problem) => at_line(number, problem.message)
  }
}

pub fn tag_too_large(tag: design.TagTooLarge) -> Text {
  (size, margin) = ("{tag.width / mm} by {tag.height / mm} mm", "{beds.spacing / mm} mm")
  at_line(tag.line, "this name's tag is {size}, which doesn't fit the bed with {margin} around it")
}

pub fn no_way_found(family: tiers.NoWayFound) -> Text {
  names = if family.is_top { "the top names" } else { "this name's children" }
  advice = "Try a smaller --text-size or --gap"
  at_line(family.line, "no way was found to hang {names} from arms that fit the bed. {advice}")
}

fn at_line(number: Int, problem: Str) -> Text { "line {number}: {problem}" }

pub fn not_saved(refusal: saving.Refusal) -> Text {
  match refusal {
    :is_outline => "a drawing would be saved over the outline"
    :may_be_outline(name) => "{name} isn't a drawing, and may be the outline, so it wasn't replaced"
    :draft_is_outline(name) =>
      "{name} is the outline, and its name is reserved for this program's drafts. Rename it"
    :not_ours(name) =>
      "{name} doesn't have the title that this program gives it, so it wasn't replaced. "
        + "Move it, or choose another folder"
  }
}
