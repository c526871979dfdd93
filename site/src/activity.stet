// The kinds of moment that the pet can live through and record, and those that its owner can offer.
import json { Json }

// A daydream is also what blank tape holds, so every place on the tape has an activity.
pub type Activity = meal | game | dance | song | bath | nap | cuddle | fright | daydream
pub Activity is Json

// One of the eight activities that the owner can offer.
pub type Deed = Activity where it != :daydream

pub const all_deeds: List<Deed> = Activity.all.filter_map(activity => Deed.of(activity))

// What the owner presses to start a turn. Leave be is none, since it leaves the choice to the pet.
pub type Offer = Deed?

// These are in the order of their buttons.
pub const all_offers: List<Offer> = all_deeds.map(deed => some(deed)) + [none]
