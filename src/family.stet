// Who lives in the house, and what they own.
import ./furniture { Bulk }
import ./plan { Spot }

pub table Who | title: Str | possessive: Str | pillow: Spot | dinner_chair: Spot
    | favorite_seat: Spot {
  ada | "Ada" | "her" | :adas_pillow | :north_chair | :sofa_left
  ben | "Ben" | "his" | :bens_pillow | :west_chair  | :armchair
  cal | "Cal" | "his" | :cals_pillow | :south_chair | :desk_chair
  dot | "Dot" | "her" | :dots_pillow | :east_chair  | :rocker
}

// A sort of object. There can be several of one, such as a pair of glasses and its spare.
pub table Item | owner: Who? | noun: Str | bulk: Bulk {
  adas_keys    | :ada        | "keys"    | :hangs
  adas_phone   | :ada        | "phone"   | :small
  bens_keys    | :ben        | "keys"    | :hangs
  bens_glasses | :ben        | "glasses" | :small
  cals_bag     | :cal        | "bag"     | :hangs
  cals_phone   | :cal        | "phone"   | :small
  dots_purse   | :dot        | "purse"   | :hangs
  dots_glasses | :dot        | "glasses" | :small
  mug          | none        | "mug"     | :small
  laundry      | none        | "laundry" | :large
}

pub fn Item.title(self) -> Text {
  if @owner is some(who) { return "{who.title}'s {@noun}" }
  if self is :mug { "a mug" } else { @noun }
}

// What this person needs in hand to leave the house.
pub fn Who.essentials(self) -> List<Item> { Item.all.filter(item => item.owner == self) }

test "everyone's essentials fit in two hands" { expect each(Who.all).essentials().size == 2 }
