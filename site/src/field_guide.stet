// Some well-known migrants. She can list any other bird too, but adding or removing a row changes
// more than a portrait:
// - These names are never new. They're offered as she types, give their spelling to what she types,
//   imports or renames, and are looked for in an imported walk's note (rules/bird_names.stet).
// - Enter finishes the start of only these names, so none may start with another bird's whole name.
// - A suggested bird gets a start date if it's here, and otherwise stops being followed
//   (rules/suggestion.stet).

pub type Pose = perched | flying

pub table Species | label: Str | pose: Pose | back: Literal | breast: Literal | cap: Literal
    | throat: Literal {
  blackcap               | "Blackcap"               | :perched | "#8a8676" | "#c9c6bb" | "#1d1d1f" | "#dcdad2"
  chiffchaff             | "Chiffchaff"             | :perched | "#86824f" | "#e2dbb2" | "#777445" | "#ebe6c6"
  common_sandpiper       | "Common Sandpiper"       | :perched | "#8c7a5e" | "#f1ede2" | "#7d6c52" | "#d8cfbc"
  cuckoo                 | "Cuckoo"                 | :perched | "#7b8794" | "#e4e2da" | "#6d7986" | "#98a3ae"
  garden_warbler         | "Garden Warbler"         | :perched | "#94866c" | "#ddd3bd" | "#8a7d65" | "#e6dfcd"
  grasshopper_warbler    | "Grasshopper Warbler"    | :perched | "#7f6e44" | "#d9cda4" | "#5f5232" | "#e8e1c6"
  hobby                  | "Hobby"                  | :flying  | "#465260" | "#d9cdb6" | "#262c34" | "#f3eee2"
  house_martin           | "House Martin"           | :flying  | "#1f2c47" | "#f4f2ec" | "#1a2540" | "#f4f2ec"
  lesser_whitethroat     | "Lesser Whitethroat"     | :perched | "#877e70" | "#e8e3d8" | "#68707a" | "#f7f5ef"
  nightingale            | "Nightingale"            | :perched | "#9a6238" | "#dccbb0" | "#8c5a36" | "#e8dfcd"
  osprey                 | "Osprey"                 | :flying  | "#5c4836" | "#f1ede2" | "#e6e0d2" | "#f1ede2"
  pied_flycatcher        | "Pied Flycatcher"        | :perched | "#2a2a2c" | "#efede6" | "#1d1d1f" | "#f7f5ef"
  redstart               | "Redstart"               | :perched | "#7a838e" | "#dd7a35" | "#aab1b8" | "#1d1d1f"
  reed_warbler           | "Reed Warbler"           | :perched | "#a17c4e" | "#e6d5b3" | "#957044" | "#f3ecdb"
  ring_ouzel             | "Ring Ouzel"             | :perched | "#2e2e31" | "#414145" | "#1d1d1f" | "#f1ede2"
  sand_martin            | "Sand Martin"            | :flying  | "#8d7558" | "#f1ebdd" | "#7c664c" | "#f7f3e8"
  sedge_warbler          | "Sedge Warbler"          | :perched | "#9b7845" | "#ecdcb6" | "#4c3d29" | "#f5efdf"
  spotted_flycatcher     | "Spotted Flycatcher"     | :perched | "#8b8173" | "#e3ded2" | "#736a5d" | "#efebe1"
  swallow                | "Swallow"                | :flying  | "#1f3a68" | "#f3e9d6" | "#1a3057" | "#b2402b"
  swift                  | "Swift"                  | :flying  | "#453e39" | "#554d46" | "#3a3430" | "#bdb5a8"
  tree_pipit             | "Tree Pipit"             | :perched | "#8d7b52" | "#e8d7a6" | "#716240" | "#f0e6c6"
  turtle_dove            | "Turtle Dove"            | :perched | "#b9793f" | "#d9b7b2" | "#939cab" | "#e0c8c3"
  wheatear               | "Wheatear"               | :perched | "#8e99a6" | "#eed6b0" | "#a4aeb9" | "#e8bc82"
  whinchat               | "Whinchat"               | :perched | "#6f5a3e" | "#e6a865" | "#44382a" | "#eebd82"
  whitethroat            | "Whitethroat"            | :perched | "#a3703f" | "#e5d0c2" | "#8a929b" | "#fbfaf6"
  willow_warbler         | "Willow Warbler"         | :perched | "#8f9852" | "#ece7a6" | "#838b49" | "#f1e98f"
  wood_warbler           | "Wood Warbler"           | :perched | "#86a044" | "#f3f1e8" | "#7a943c" | "#f2dc4a"
  yellow_wagtail         | "Yellow Wagtail"         | :perched | "#93a03e" | "#f4d22e" | "#a9b043" | "#f6dc4e"
  american_redstart      | "American Redstart"      | :perched | "#252527" | "#ee7a2b" | "#1d1d1f" | "#1d1d1f"
  baltimore_oriole       | "Baltimore Oriole"       | :perched | "#2a2a2c" | "#f28a1e" | "#1d1d1f" | "#1d1d1f"
  barn_swallow           | "Barn Swallow"           | :flying  | "#1f3a68" | "#e8b98a" | "#1a3057" | "#b2402b"
  chimney_swift          | "Chimney Swift"          | :flying  | "#4d4844" | "#625c56" | "#403b38" | "#a8a197"
  eastern_phoebe         | "Eastern Phoebe"         | :perched | "#77746a" | "#e9e6d4" | "#45433e" | "#f3f1e8"
  gray_catbird           | "Gray Catbird"           | :perched | "#6d737b" | "#8d939a" | "#1d1d1f" | "#989da4"
  indigo_bunting         | "Indigo Bunting"         | :perched | "#2a63c4" | "#3f86de" | "#2448a8" | "#2f62c6"
  purple_martin          | "Purple Martin"          | :flying  | "#2c2850" | "#3d3875" | "#242043" | "#3d3875"
  rose_breasted_grosbeak | "Rose-breasted Grosbeak" | :perched | "#2a2a2c" | "#f1ede6" | "#1d1d1f" | "#d2304a"
  scarlet_tanager        | "Scarlet Tanager"        | :perched | "#a81f1c" | "#e3322a" | "#dc2b25" | "#e3322a"
  tree_swallow           | "Tree Swallow"           | :flying  | "#1d6f85" | "#f4f2ec" | "#1a6478" | "#f4f2ec"
  wood_thrush            | "Wood Thrush"            | :perched | "#a8642f" | "#f0e9da" | "#b5672c" | "#f5f0e4"
  yellow_warbler         | "Yellow Warbler"         | :perched | "#c5b62f" | "#f7d928" | "#efcf25" | "#f8e04a"
  dollarbird             | "Dollarbird"             | :perched | "#2f8488" | "#63b3ac" | "#473d38" | "#4058b8"
  pacific_koel           | "Pacific Koel"           | :perched | "#20283a" | "#2d3850" | "#181e2c" | "#2d3850"
  rainbow_bee_eater      | "Rainbow Bee-eater"      | :perched | "#3d9c6a" | "#7cc47a" | "#d68a2e" | "#f3c53a"
  sacred_kingfisher      | "Sacred Kingfisher"      | :perched | "#24879a" | "#f0e0b8" | "#237482" | "#f7f3e8"
}

pub fn names() -> List<Text> { Species.all.map(species => Text(species.label)) }

// A bird that isn't in the table is drawn as a plain brown one.
pub fn likeness(bird: Str) -> Species {
  Species.all.first_where(species => species.label == bird) else :garden_warbler
}

expect likeness("Swallow").pose == :flying
expect likeness("Dodo") == :garden_warbler
