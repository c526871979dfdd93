// The kinds of moment that the pet can live through and record.
import json { Json }

// A daydream is also what blank tape holds, so every place on the tape has an activity.
pub type Activity = meal | game | dance | song | bath | nap | cuddle | fright | daydream
pub Activity is Json
