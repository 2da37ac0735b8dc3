ABBE ABED ABET ABLE ABLY ABUT ACED ACES ACHE ACHY ACID ACME ACNE ACRE ACTS ADDS ADZE AEON AFAR AGAR
AGED AGES AGOG AGUE AHEM AHOY AIDE AIDS AILS AIMS AIRS AIRY AJAR AKIN ALAS ALES ALGA ALLY ALMS ALOE
ALPS ALSO ALTO ALUM AMEN AMID AMMO AMOK AMPS ANEW ANKH ANON ANTE ANTI ANTS APED APES APEX APPS APSE
AQUA ARCH ARCS AREA ARIA ARID ARKS ARMS ARMY ARTS ARTY ASHY ASKS ASPS ATOM ATOP AUKS AUNT AURA AUTO
AVER AVID AVOW AWAY AWED AWES AWLS AWRY AXED AXES AXIS AXLE AXON AYES
BAAS BABE BABY BACK BADE BAGS BAIL BAIT BAKE BALD BALE BALK BALL BALM BAND BANE BANG BANK BANS BARB
BARD BARE BARF BARK BARN BARS BASE BASH BASK BASS BATE BATH BATS BAUD BAWL BAYS BEAD BEAK BEAM BEAN
BEAR BEAT BEAU BECK BEDS BEEF BEEN BEEP BEER BEES BEET BEGS BELL BELT BEND BENT BERG BERM BEST BETA
BETS BEVY BIAS BIBS BIDE BIDS BIER BIFF BIKE BILE BILK BILL BIND BINS BIOS BIRD BITE BITS BLAB BLAH
BLED BLEW BLIP BLOB BLOC BLOG BLOT BLOW BLUE BLUR BOAR BOAS BOAT BOBS BODE BODY BOGS BOIL BOLA BOLD
BOLE BOLL BOLT BOMB BOND BONE BONG BONK BONY BOOK BOOM BOON BOOR BOOS BOOT BOPS BORE BORN BOSH BOSS
BOTH BOTS BOUT BOWL BOWS BOXY BOYS BOZO BRAD BRAE BRAG BRAN BRAS BRAT BRAY BRED BREW BRIE BRIG BRIM
BRIO BROS BROW BUCK BUDS BUFF BUGS BULB BULK BULL BUMP BUMS BUNG BUNK BUNS BUNT BUOY BURG BURL BURN
BURP BURR BURS BURY BUSH BUSK BUST BUSY BUTS BUTT BUYS BUZZ BYES BYRE BYTE
CABS CADS CAFE CAGE CAKE CALF CALL CALM CAME CAMO CAMP CAMS CANE CANS CANT CAPE CAPO CAPS CARB CARD
CARE CARP CARS CART CASE CASH CASK CAST CATS CAUL CAVE CAWS CAYS CEDE CELL CENT CHAD CHAI CHAP CHAR
CHAT CHEF CHEW CHIA CHIC CHIN CHIP CHIT CHOP CHOW CHUG CHUM CIAO CITE CITY CLAD CLAM CLAN CLAP CLAW
CLAY CLEF CLIP CLOD CLOG CLOP CLOT CLOY CLUB CLUE COAL COAT COAX COBS COCA COCK CODA CODE CODS COED
COGS COHO COIF COIL COIN COIR COKE COLA COLD COLS COLT COMA COMB COME COMP CONE CONK CONS COOK COOL
COOP COOS COOT COPE COPS COPY CORD CORE CORK CORM CORN COST COSY COTE COTS COUP COVE COWL COWS COZY
CRAB CRAG CRAM CRAW CRED CREW CRIB CRIT CROC CROP CROW CRUD CRUX CUBE CUBS CUDS CUED CUES CUFF CULL
CULT CUPS CURB CURD CURE CURL CURS CURT CUSP CUSS CUTE CUTS CYAN CYST CZAR
DABS DACE DADO DADS DAFT DAIS DALE DAME DAMN DAMP DAMS DANG DANK DARE DARK DARN DART DASH DATA DATE
DAUB DAWN DAYS DAZE DEAD DEAF DEAL DEAN DEAR DEBT DECK DECO DEED DEEM DEEP DEER DEFT DEFY DELI DELL
DEMO DENS DENT DENY DESK DEWS DEWY DHOW DIAL DIBS DICE DIED DIES DIET DIGS DILL DIME DIMS DINE DING
DINO DINS DINT DIPS DIRE DIRK DIRT DISC DISH DISK DISS DIVA DIVE DOCK DOCS DODO DOER DOES DOFF DOGE
DOGS DOJO DOLE DOLL DOLT DOME DONE DONS DOOM DOOR DOPE DORK DORM DORY DOSE DOTE DOTH DOTS DOUR DOVE
DOWN DOZE DOZY DRAB DRAG DRAM DRAT DRAW DRAY DREW DRIP DROP DRUB DRUG DRUM DUAL DUBS DUCK DUCT DUDE
DUDS DUEL DUES DUET DUFF DUKE DULL DULY DUMB DUMP DUNE DUNG DUNK DUOS DUPE DUSK DUST DUTY DYAD DYED
DYER DYES DYNE
EACH EARL EARN EARS EASE EAST EASY EATS EAVE EBBS ECHO ECRU EDDY EDGE EDGY EDIT EELS EGGS EGGY EGOS
EKED EKES ELAN ELKS ELLS ELMS ELSE EMIR EMIT EMUS ENDS ENVY EONS EPEE EPIC ERAS ERGO ERGS ERRS ERST
ESPY ETCH EURO EVEN EVER EVES EVIL EWER EWES EXAM EXEC EXES EXIT EXPO EYED EYES
FACE FACT FADE FADS FAIL FAIN FAIR FAKE FALL FAME FANG FANS FARE FARM FAST FATE FATS FAUN FAUX FAVE
FAWN FAZE FEAR FEAT FEDS FEED FEEL FEES FEET FELL FELT FEND FENS FERN FESS FEST FETA FETE FEUD FIAT
FIBS FIEF FIFE FIGS FILE FILL FILM FIND FINE FINK FINS FIRE FIRM FIRS FISH FIST FITS FIVE FIZZ FLAB
FLAG FLAK FLAN FLAP FLAT FLAW FLAX FLAY FLEA FLED FLEE FLEW FLEX FLIP FLIT FLOE FLOG FLOP FLOW FLUB
FLUE FLUX FOAL FOAM FOBS FOCI FOES FOGS FOGY FOIL FOLD FOLK FOND FONT FOOD FOOL FOOT FOPS FORA FORD
FORE FORK FORM FORT FOUL FOUR FOWL FOXY FRAT FRAY FREE FRET FROG FROM FUEL FULL FUME FUND FUNK FURL
FURS FURY FUSE FUSS FUZZ
GABS GADS GAFF GAGA GAGE GAGS GAIN GAIT GALA GALE GALL GALS GAME GAMY GANG GAOL GAPE GAPS GARB GASH
GASP GATE GAVE GAWK GAWP GAZE GEAR GEEK GELD GELS GEMS GENE GENT GERM GETS GHEE GIBE GIFT GIGS GILD
GILL GILT GINS GIRD GIRL GIRT GIST GIVE GLAD GLAM GLEE GLEN GLIA GLIB GLOB GLOP GLOW GLUE GLUG GLUM
GLUT GNAT GNAW GNUS GOAD GOAL GOAT GOBS GOBY GODS GOER GOES GOLD GOLF GONE GONG GOOD GOOF GOON GOOP
GORE GORY GOSH GOTH GOUT GOWN GRAB GRAD GRAM GRAN GRAY GREW GREY GRID GRIM GRIN GRIP GRIT GROG GROW
GRUB GUFF GULF GULL GULP GUMS GUNK GUNS GURU GUSH GUST GUTS GUYS GYMS GYRE GYRO
HACK HAFT HAGS HAIL HAIR HAKE HALE HALF HALL HALO HALT HAMS HAND HANG HANK HARD HARE HARK HARM HARP
HART HASH HASP HAST HATE HATH HATS HAUL HAVE HAWK HAWS HAYS HAZE HAZY HEAD HEAL HEAP HEAR HEAT HECK
HEED HEEL HEFT HEIR HELD HELL HELM HELP HEMP HEMS HENS HERB HERD HERE HERO HERS HEWN HEWS HICK HIDE
HIED HIGH HIKE HILL HILT HIND HINT HIPS HIRE HISS HITS HIVE HOAR HOAX HOBO HOBS HOCK HODS HOED HOES
HOGS HOLD HOLE HOLY HOME HONE HONK HOOD HOOF HOOK HOOP HOOT HOPE HOPS HORN HOSE HOST HOUR HOVE HOWL
HUBS HUED HUES HUFF HUGE HUGS HULA HULK HULL HUMP HUMS HUNG HUNK HUNT HURL HURT HUSH HUSK HUTS HYMN
HYPE HYPO
IAMB IBEX IBIS ICED ICES ICKY ICON IDEA IDES IDLE IDLY IDOL IFFY ILLS IMAM IMPS INCH INFO INKS INKY
INNS INTO IONS IOTA IRED IRIS IRKS IRON ISLE ITCH ITEM
JABS JACK JADE JAGS JAIL JAMB JAMS JAPE JARS JAVA JAWS JAYS JAZZ JEAN JEEP JEER JEEZ JELL JERK JEST
JETS JIBE JIBS JIGS JILT JINK JINX JIVE JOBS JOCK JOEY JOGS JOIN JOKE JOLT JOSH JOTS JOWL JOYS JUDO
JUGS JUKE JUMP JUNK JURY JUST JUTE JUTS
KALE KART KEEL KEEN KEEP KEGS KELP KENS KEPT KERB KEYS KHAN KICK KIDS KILL KILN KILO KILT KIND KING
KINK KINS KIPS KISS KITE KITH KITS KIWI KNEE KNEW KNIT KNOB KNOT KNOW KOAN KOHL KOOK
LABS LACE LACK LACY LADE LADS LADY LAGS LAID LAIN LAIR LAKE LAMA LAMB LAME LAMP LAND LANE LANK LAPS
LARD LARK LASE LASH LASS LAST LATE LATH LAUD LAVA LAVE LAWN LAWS LAYS LAZE LAZY LEAD LEAF LEAK LEAN
LEAP LEAS LEEK LEER LEES LEFT LEGS LEIS LEND LENS LENT LESS LEST LETS LEVY LEWD LIAR LICE LICK LIDO
LIDS LIED LIEN LIES LIEU LIFE LIFT LIKE LILT LILY LIMA LIMB LIME LIMN LIMO LIMP LINE LINK LINO LINT
LION LIPS LIRA LIRE LISP LIST LITE LIVE LOAD LOAF LOAM LOAN LOBE LOBS LOCH LOCI LOCK LOCO LODE LOFT
LOGE LOGO LOGS LOIN LOLL LONE LONG LOOK LOOM LOON LOOP LOOT LOPE LOPS LORD LORE LORN LOSE LOSS LOST
LOTH LOTS LOUD LOUT LOVE LOWS LUAU LUBE LUCK LUFF LUGE LUGS LULL LUMP LUNG LURE LURK LUSH LUST LUTE
LUXE LYNX LYRE
MACE MADE MAGE MAGI MAID MAIL MAIM MAIN MAKE MALE MALL MALT MAMA MANE MANS MANY MAPS MARE MARK MARL
MARS MART MASH MASK MASS MAST MATE MATH MATS MATT MAUL MAWS MAXI MAYO MAZE MAZY MEAD MEAL MEAN MEAT
MEDS MEEK MEET MEGA MELD MELT MEME MEMO MEND MENU MEOW MERE MESA MESH MESS META METE MEWL MEWS MICA
MICE MICS MIEN MIFF MIKE MILD MILE MILK MILL MIME MIND MINE MINI MINK MINT MINX MIRE MIRY MISO MISS
MIST MITE MITT MOAN MOAT MOBS MOCK MODE MODS MOJO MOLD MOLE MOLL MOLT MOMS MONK MONO MOOD MOON MOOR
MOOS MOOT MOPE MOPS MORE MORN MOSH MOSS MOST MOTE MOTH MOVE MOWN MOWS MUCH MUCK MUDS MUFF MUGS MULE
MULL MUMS MUON MURK MUSE MUSH MUSK MUSS MUST MUTE MUTT MYNA MYTH
NAAN NABS NAGS NAIL NAME NANA NAPE NAPS NARD NARY NAVE NAVY NAYS NEAP NEAR NEAT NECK NEED NEON NERD
NEST NETS NEWS NEWT NEXT NIBS NICE NICK NIGH NINE NIPS NITS NODE NODS NOEL NOES NOIR NONE NOOB NOOK
NOON NOPE NORI NORM NOSE NOSH NOSY NOTE NOUN NOVA NUBS NUDE NUKE NULL NUMB NUNS NUTS
OAFS OAKS OAKY OARS OAST OATH OATS OBEY OBIT OBOE ODDS ODES ODOR OFFS OGEE OGLE OGRE OHMS OILS OILY
OINK OKAY OKRA OLEO OMEN OMIT ONCE ONES ONLY ONTO ONUS ONYX OOHS OOPS OOZE OOZY OPAL OPEN OPTS OPUS
ORAL ORBS ORCA ORCS ORES ORZO OUCH OURS OUST OUTS OUZO OVAL OVEN OVER OVUM OWED OWES OWLS OWNS OXEN
PACE PACK PACT PADS PAGE PAID PAIL PAIN PAIR PALE PALL PALM PALS PANE PANG PANS PANT PAPA PARE PARK
PARS PART PASS PAST PATE PATH PATS PAVE PAWL PAWN PAWS PAYS PEAK PEAL PEAR PEAS PEAT PECK PECS PEEK
PEEL PEEN PEEP PEER PEGS PELT PEND PENS PENT PEON PEPS PERK PERM PERT PESO PEST PETS PEWS PHEW PICA
PICK PICS PIED PIER PIES PIGS PIKE PILE PILL PINE PING PINK PINS PINT PIPE PIPS PITA PITH PITS PITY
PLAN PLAT PLAY PLEA PLED PLOD PLOP PLOT PLOW PLOY PLUG PLUM PLUS POCK PODS POEM POET POGO POKE POKY
POLE POLL POLO POMP POND PONE PONG PONY POOF POOH POOL POOP POOR POPE POPS PORE PORK PORT POSE POSH
POST POSY POTS POUF POUR POUT PRAM PRAY PREP PREY PRIG PRIM PROD PROF PROM PROP PROS PROW PUBS PUCE
PUCK PUFF PUGS PUKE PULE PULL PULP PUMA PUMP PUNK PUNS PUNT PUNY PUPA PUPS PURE PURL PURR PUSH PUTS
PUTT PYRE
QUAD QUAY QUID QUIP QUIT QUIZ
RACE RACK RACY RAFT RAGA RAGE RAGS RAID RAIL RAIN RAJA RAKE RAMP RAMS RAND RANG RANK RANT RAPS RAPT
RARE RASH RASP RATE RATS RAVE RAYS RAZE RAZZ READ REAL REAM REAP REAR REDO REDS REED REEF REEK REEL
REFS REIN RELY REND RENT REPS REST REVS RHEA RIBS RICE RICH RICK RIDE RIDS RIFE RIFF RIFT RIGS RILE
RILL RIME RIMS RIND RING RINK RIOT RIPE RIPS RISE RISK RITE RITZ RIVE ROAD ROAM ROAN ROAR ROBE ROBS
ROCK RODE RODS ROES ROIL ROLE ROLL ROMP ROOD ROOF ROOK ROOM ROOT ROPE ROPY ROSE ROSY ROTA ROTE ROTI
ROTS ROUT ROUX ROVE ROWS RUBE RUBS RUBY RUCK RUDE RUED RUES RUFF RUGS RUIN RULE RUMP RUMS RUNE RUNG
RUNS RUNT RUSE RUSH RUSK RUST RUTS RYES
SACK SACS SAFE SAGA SAGE SAGO SAGS SAID SAIL SAKE SALE SALT SAME SAND SANE SANG SANK SANS SAPS SARI
SASH SASS SATE SAVE SAWN SAWS SAYS SCAB SCAM SCAN SCAR SCAT SCOT SCOW SCUD SCUM SEAL SEAM SEAR SEAS
SEAT SECT SEED SEEK SEEM SEEN SEEP SEER SEES SELF SELL SEMI SEND SENT SERE SERF SETS SEWN SEWS SEXY
SHAD SHAG SHAH SHAM SHED SHEW SHIM SHIN SHIP SHIV SHOD SHOE SHOO SHOP SHOT SHOW SHUN SHUT SICK SIDE
SIFT SIGH SIGN SILK SILL SILO SILT SINE SING SINK SINS SIPS SIRE SIRS SITE SITS SIZE SKEW SKID SKIM
SKIN SKIP SKIS SKIT SKUA SLAB SLAG SLAM SLAP SLAT SLAW SLAY SLED SLEW SLID SLIM SLIP SLIT SLOB SLOE
SLOG SLOP SLOT SLOW SLUG SLUM SLUR SMOG SMUG SMUT SNAG SNAP SNIP SNIT SNOB SNOT SNOW SNUB SNUG SOAK
SOAP SOAR SOBS SOCK SODA SODS SOFA SOFT SOIL SOLD SOLE SOLO SOME SONG SONS SOON SOOT SOPS SORE SORT
SOTS SOUK SOUL SOUP SOUR SOWN SOWS SOYA SPAM SPAN SPAR SPAS SPAT SPAY SPEC SPED SPEW SPIN SPIT SPOT
SPRY SPUD SPUN SPUR STAB STAG STAR STAT STAY STEM STEP STET STEW STIR STOP STOW STUB STUD STUN STYE
SUBS SUCH SUCK SUDS SUED SUES SUET SUIT SULK SUMO SUMP SUMS SUNG SUNK SUNS SUPS SURE SURF SUSS SWAB
SWAG SWAM SWAN SWAP SWAT SWAY SWIG SWIM SWUM SYNC
TABS TACK TACO TACT TADS TAGS TAIL TAKE TALC TALE TALK TALL TAME TAMP TAMS TANG TANK TANS TAPA TAPE
TAPS TARE TARN TARO TARP TARS TART TASK TATS TAUT TAXA TAXI TEAK TEAL TEAM TEAR TEAS TEAT TECH TEED
TEEM TEEN TEES TELL TEMP TEND TENS TENT TERM TERN TEST TEXT THAN THAT THAW THEE THEM THEN THEY THIN
THIS THOU THRU THUD THUG THUS TICK TICS TIDE TIDY TIED TIER TIES TIFF TIKE TIKI TILE TILL TILT TIME
TINE TING TINS TINT TINY TIPS TIRE TOAD TOED TOES TOFF TOFU TOGA TOGS TOIL TOLD TOLL TOMB TOME TOMS
TONE TONG TONS TOOK TOOL TOON TOOT TOPI TOPS TORE TORN TORS TORT TOSH TOSS TOTE TOTS TOUR TOUT TOWN
TOWS TOYS TRAM TRAP TRAY TREE TREK TREY TRIG TRIM TRIO TRIP TROD TROT TROY TRUE TSAR TUBA TUBE TUBS
TUCK TUFA TUFF TUFT TUGS TUNA TUNE TUNS TURF TURN TUSK TUTS TUTU TWEE TWIG TWIN TWIT TWOS TYKE TYPE
TYPO TYRE TYRO
UDON UGLY ULNA UMPS UNDO UNIT UNTO UPDO UPON UREA URGE URNS USED USER USES
VAIN VALE VAMP VANE VANS VAPE VARY VASE VAST VATS VEAL VEEP VEER VEIL VEIN VELD VEND VENT VERB VERY
VEST VETO VETS VIAL VIBE VICE VIED VIES VIEW VILE VINE VINO VIOL VISA VISE VITA VIVA VLOG VOID VOLE
VOLT VOTE VOWS
WACK WADE WADI WADS WAFT WAGE WAGS WAIF WAIL WAIT WAKE WALE WALK WALL WAND WANE WANT WARD WARE WARM
WARN WARP WARS WART WARY WASH WASP WATT WAVE WAVY WAXY WAYS WEAK WEAL WEAN WEAR WEBS WEDS WEED WEEK
WEEP WEFT WEIR WELD WELL WELT WEND WENT WEPT WERE WEST WETS WHAM WHAT WHEN WHET WHEW WHEY WHIM WHIP
WHIR WHIT WHIZ WHOA WHOM WHYS WICK WIDE WIFE WIFI WIGS WIKI WILD WILE WILL WILT WILY WIMP WIND WINE
WING WINK WINS WIPE WIRE WIRY WISE WISH WISP WITH WITS WOAD WOES WOKE WOKS WOLD WOLF WOMB WONK WONT
WOOD WOOF WOOL WOOS WORD WORE WORK WORM WORN WORT WOVE WOWS WRAP WREN WRIT WUSS
YACK YAKS YAMS YANG YANK YAPS YARD YARN YAWL YAWN YAWP YAWS YEAH YEAR YEAS YELL YELP YENS YETI YEWS
YIPS YOGA YOGI YOKE YOLK YORE YOUR YOWL YUAN YUCK YULE YURT
ZAGS ZANY ZAPS ZEAL ZEBU ZEDS ZERO ZEST ZETA ZIGS ZINC ZINE ZING ZIPS ZITI ZITS ZONE ZOOM ZOOS
