// The odd habits that earn a sticker. Anything may set one off, but the pet has to do the rest by
// itself.
import json { Json }
import ./activity { Deed }

pub table Habit    | title: Str         | steps: [Deed] {
  disco_bath       | "Disco bath"       | [:dance, :bath]
  shower_singer    | "Shower singer"    | [:bath, :song]
  midnight_snack   | "Midnight snack"   | [:nap, :meal]
  thunder_boogie   | "Thunder boogie"   | [:fright, :dance]
  sings_for_supper | "Sings for supper" | [:song, :meal]
  haunted_lunch    | "Haunted lunch"    | [:meal, :fright]
  sleep_dancer     | "Sleep dancer"     | [:nap, :dance]
  fainting_goat    | "Fainting goat"    | [:fright, :nap]
  mud_magnet       | "Mud magnet"       | [:game, :bath, :game]
  stage_fright     | "Stage fright"     | [:song, :dance, :fright]
  there_there      | "There, there"     | [:fright, :cuddle, :nap]
  victory_lap      | "Victory lap"      | [:game, :dance, :song]
}

pub Habit is Json
