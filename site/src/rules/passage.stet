// The bars that are picked to loop and to download.
import json { Json }
import ./duckling { Bar }

// Both ends are included.
pub data Passage { first: Bar, last: Bar } where first <= last

pub Passage is Json
