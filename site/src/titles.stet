// Names for tunes, in the style of the old collections.
import random { Rng }

import ./composer { pick }

const people: List<Text> = [
  "Maggie", "The Landlord", "Granny Doyle", "The Ferryman", "Old Tom", "The Bosun", "Miss Tulloch",
  "The Cooper", "Kitty", "The Vicar", "The Pilot", "Widow Finn",
]

const adjectives: List<Text> = [
  "Drowned", "Leaky", "Sodden", "Floating", "Rusty", "Dripping", "Salty", "Sunken", "Merry", "Damp",
]

const things: List<Text> = [
  "Kettle", "Bucket", "Petticoat", "Herring", "Barrel", "Bonnet", "Mop", "Stocking", "Eel",
  "Teapot", "Pudding", "Lantern", "Boot", "Lobster",
]

const places: List<Text> = [
  "in the Cellar", "on the Stairs", "at High Tide", "down the Drain", "in the Porter",
  "Gone to Sea",
]

pub fn make_up(edit rng: Rng) -> Text {
  thing = pick(edit rng, things)
  match rng.below(3) {
    0 => "The {pick(edit rng, adjectives)} {thing}"
    1 => "{pick(edit rng, people)}’s {pick(edit rng, adjectives)} {thing}"
    else => "The {thing} {pick(edit rng, places)}"
  }
}
