// The documentation before and after the moves, which most notes are found by comparing.
import ./moves { Moves }
import ./site { Site }

pub data Comparison { moved: read Moves, before: read Site, after: read Site }
