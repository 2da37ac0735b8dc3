"""Songs that the scripts in this folder open."""

# This fills all sixteen of the dome's places with its last word.
NIGHT = (
    "SING-LINE-LONE-LORE-LARK-DARK-DUSK-DUST-MOST-MELT-BELL-BALE-RARE-CARE-CURE-CUES-SEES-TEES-"
    "TEST-MIST-MASS-MANS-BANS-BARN-BORN-BONE-TONE-FINE-KIND-WILD-HILL-HALL-HARP-PARS-POTS-VOTE-"
    "NOTE-DOME-DEMO-DELL-WILL-WICK-WIRY-FURY-VARY-TARS-NABS-HAGS-HOPS-HOME"
)

# After this, the echoes block every word although nobody is exhausted, so the choir has to hold.
BLOCKED_SONG = "SING-BINS-BASS-BALL-DOLL-DORM-DODO-UNDO-INTO-INKY-IFFY"

# This finishes the second anthem in 21 turns, and reaches Dawn with its last word.
FINISHED_NIGHT = (
    "SING-BINS-BASS-BALL-DOLL-DORM-DODO-UNDO-INTO-INKY-IFFY-IFFY-DEFY-DEAD-BEAD-BAAS-BATH-WITH-"
    "GOTH-GOUT-YOUR-SOUL-MAUL-FALL-WELL-WEEP-DEED-TEEN-TOON-ROOM-ZOOS-SOBS-SAYS-SAIL-SACK-DECK-"
    "DUNK-PUNT-TUFT-TOOT-BOOM-BOOR"
)

# This comes back to SING every six turns, and has 1,500 in all.
ROUND = "SING" + "-BANG-BACK-DECK-DEFT-SIFT-SING" * 250
