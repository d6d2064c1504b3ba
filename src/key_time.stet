// When a key was typed, which may be long before the wall gets to it.

// It was at some time between these two, which are far apart only if the whole program was held up.
pub data KeyTime { earliest: Moment, latest: Moment }
