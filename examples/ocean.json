{
  "title": "From Krill to Whale",
  "objects": [
    {
      "name": "Prochlorococcus",
      "size": "0.7 µm across",
      "color": "#7fe0a8",
      "caption": "The smallest living thing that feeds on sunlight. A teaspoon of seawater can hold half a million.",
      "outline": "M0 88A90 79 0 0 1 200 88A90 79 0 0 1 0 88Z M110 14A86 75 0 1 0 184 104M186 80A86 75 0 0 0 130 18M40 56A72 62 0 1 1 30 100M90 40A57 48 0 1 0 150 66 M80 85c5-25 25-15 15 0s15 25 22 5s-20-15-22 8s-22 10-20-2 M117 68A1 1 0 0 1 127 68A1 1 0 0 1 117 68Z M112 114A1 1 0 0 1 120 114A1 1 0 0 1 112 114Z M62 76A1 1 0 0 1 70 76A1 1 0 0 1 62 76Z"
    },
    {
      "name": "Coccolithophore",
      "size": "5 µm across",
      "color": "#dfeaf0",
      "caption": "One cell, armored in plates of chalk. The white cliffs of Dover are made of plates like these.",
      "outline": "M199 -17A80 80 0 0 1 181 85A80 80 0 0 1 115 164A80 80 0 0 1 17 199A80 80 0 0 1 -85 181A80 80 0 0 1 -164 115A80 80 0 0 1 -199 17A80 80 0 0 1 -181 -85A80 80 0 0 1 -115 -164A80 80 0 0 1 -17 -199A80 80 0 0 1 85 -181A80 80 0 0 1 164 -115A80 80 0 0 1 199 -17Z M-73 -27A70 56 20 0 1 73 27A70 56 20 0 1 -73 -27Z M-34 -12A32 20 20 0 0 34 12A32 20 20 0 0 -34 -12Z M150 -45A63 45 100 0 1 126 93A63 45 100 0 1 150 -45Z M148 -6A29 14 100 0 0 136 57A29 14 100 0 0 148 -6Z M114 108A63 45 160 0 1 -18 155A63 45 160 0 1 114 108Z M79 125A29 14 160 0 0 19 146A29 14 160 0 0 79 125Z M-36 152A63 45 220 0 1 -144 62A63 45 220 0 1 -36 152Z M-68 131A29 14 220 0 0 -117 90A29 14 220 0 0 -68 131Z M-150 45A63 45 280 0 1 -126 -93A63 45 280 0 1 -150 45Z M-148 6A29 14 280 0 0 -136 -57A29 14 280 0 0 -148 6Z M-114 -108A63 45 340 0 1 18 -155A63 45 340 0 1 -114 -108Z M-79 -125A29 14 340 0 0 -19 -146A29 14 340 0 0 -79 -125Z M36 -152A63 45 400 0 1 144 -62A63 45 400 0 1 36 -152Z M68 -131A29 14 400 0 0 117 -90A29 14 400 0 0 68 -131Z"
    },
    {
      "name": "Diatom",
      "size": "45 µm long",
      "color": "#ffd27a",
      "caption": "It lives in a case of glass. Diatoms make about a fifth of the oxygen that is produced on Earth each year.",
      "outline": "M6 -9C60 -34 120 -55 200 -55S340 -34 394 -9Q406 0 394 9C340 34 280 55 200 55S60 34 6 9Q-6 0 6 -9Z M16 0H186M214 0H384 M191 0A1 1 0 0 0 209 0A1 1 0 0 0 191 0Z M40 -9V-11M40 9V11M56 -9V-18M56 9V18M72 -9V-24M72 9V24M88 -9V-29M88 9V29M104 -9V-33M104 9V33M120 -9V-37M120 9V37M136 -9V-41M136 9V41M152 -9V-43M152 9V43M168 -9V-45M168 9V45M184 -9V-47M184 9V47M216 -9V-47M216 9V47M232 -9V-45M232 9V45M248 -9V-43M248 9V43M264 -9V-41M264 9V41M280 -9V-37M280 9V37M296 -9V-33M296 9V33M312 -9V-29M312 9V29M328 -9V-24M328 9V24M344 -9V-18M344 9V18M360 -9V-11M360 9V11"
    },
    {
      "name": "Dinoflagellate",
      "size": "0.3 mm tall",
      "color": "#6fdde0",
      "caption": "Still a single cell. Its three long horns help to keep it from sinking out of the light.",
      "outline": "M146 0H154C155 80 156 130 164 170Q176 198 194 214L196 240C240 250 268 210 280 130C286 220 250 274 186 268Q150 290 114 272C50 276 10 226 16 146C30 216 62 252 108 242L106 216Q126 198 137 170C144 130 145 80 146 0Z M106 216Q150 232 194 214M107 227Q150 243 195 225M137 170L146 224M164 170L168 222M140 235L134 279M172 232L170 275"
    },
    {
      "name": "Copepod",
      "size": "3 mm long",
      "color": "#ffb38a",
      "caption": "About half a grain of rice, and among the most numerous animals on the planet. It grazes on diatoms.",
      "outline": "M0 0C0 -30 50 -42 100 -41S190 -30 206 -13L236 -10L274 -7L298 -13V-5L282 0L298 5V13L274 7L236 10L206 13C190 30 150 40 100 41S0 30 0 0Z M22 -28Q30 -140 150 -168Q38 -134 30 -31Z M22 28L30 31Q38 134 150 168Q30 140 22 28Z M100 -41q10 41 0 82M130 -39q9 39 0 78M157 -34q8 34 0 68M183 -26q7 26 0 52M206 -13v26M236 -10v20M256 -8v16M298 -12l40 -20M298 -9l46 -9M298 -6l56 0M298 12l40 20M298 9l46 9M298 6l56 0 M11 0A1 1 0 0 1 21 0A1 1 0 0 1 11 0Z M30 60l-14 7M40 88l-12 9M56 114l-10 11M79 137l-8 13M107 154l-6 15M30 -60l-14 -7M40 -88l-12 -9M56 -114l-10 -11M79 -137l-8 -13M107 -154l-6 -15"
    },
    {
      "name": "Antarctic krill",
      "size": "6 cm long",
      "color": "#ff8f7d",
      "caption": "As long as your little finger. Krill gather in swarms that can stretch for kilometers.",
      "outline": "M92 42L128 38C190 18 270 20 330 32S430 66 466 98L528 118L500 120L522 142L490 132L492 150L456 114C400 96 350 80 260 85C210 94 150 92 122 70L124 48Z M250 24q14 30 4 62M288 26q12 28 0 58M324 31q10 26 -3 53M360 40q6 24 -8 47M394 54q4 20 -11 39M424 69q0 16 -12 31M466 98l-10 16M140 62q50 14 108 0 M116 48Q60 40 0 6M118 64Q60 58 4 74M120 68L78 72L122 74 M103 55A1 1 0 0 1 123 55A1 1 0 0 1 103 55Z M150 83q-4 26 -22 42l-14 4M166 87q-4 26 -22 42l-14 4M182 89q-4 26 -22 42l-14 4M198 90q-4 26 -22 42l-14 4M214 90q-4 26 -22 42l-14 4M230 89q-4 26 -22 42l-14 4M268 85q0 18 14 30M274 85q4 14 18 22M300 84q0 18 14 30M306 84q4 14 18 22M332 86q0 18 14 30M338 86q4 14 18 22M362 90q0 18 14 30M368 90q4 14 18 22M392 97q0 18 14 30M398 97q4 14 18 22"
    },
    {
      "name": "Herring",
      "size": "30 cm long",
      "color": "#a9d6f5",
      "caption": "It eats copepods and krill, and swims in schools of millions.",
      "outline": "M0 52C30 26 90 14 160 14L178 -12Q196 0 220 19C270 26 310 38 338 42Q370 16 400 8Q386 36 370 52Q386 68 400 96Q370 88 338 62L306 68L280 88L266 77L210 86L200 106L180 89C110 94 40 84 4 60L24 56Z M66 25Q88 54 62 81M52 32Q62 54 46 72M82 46Q210 38 338 52M82 68Q104 64 126 76Q104 82 84 74 M23 46A1 1 0 0 0 35 46A1 1 0 0 0 23 46Z"
    },
    {
      "name": "Diver",
      "size": "2.2 m long",
      "color": "#ffd27a",
      "caption": "That's you, with fins on.",
      "compare": [
        {"with": "Prochlorococcus", "text": "You are about {times} times as long as the first cell you saw."}
      ],
      "outline": "M62 44C50 52 30 48 26 32S40 2 56 8Q70 14 72 28L88 26C130 24 160 34 196 32Q214 28 232 34L290 42L352 12L372 4L440 -14L446 14L376 20L360 26Q330 52 296 66L262 66L296 76L366 82L384 80L454 94L444 120L378 98L364 96Q326 104 290 100L208 76C170 74 140 80 112 76L92 102Q88 108 78 108L24 106L4 108L0 100L22 95L76 90L86 66Q78 52 62 44Z M100 2H184Q192 14 184 27L100 24Q84 14 100 2Z M20 22H38V36H22Z M92 12C70 -20 0 0 14 40Q22 52 34 46M38 28L66 18M124 2V77M170 2V75M262 66L226 58M372 4l4 16M384 80l-6 18M112 76Q120 52 100 48 M26 -20A1 1 0 0 1 34 -20A1 1 0 0 1 26 -20Z M34 -38A1 1 0 0 1 46 -38A1 1 0 0 1 34 -38Z"
    },
    {
      "name": "Orca",
      "size": "8 m long",
      "color": "#dfeaf0",
      "caption": "The largest dolphin. A male's back fin can stand as tall as a person.",
      "compare": [
        {"with": "Diver"}
      ],
      "outline": "M0 112C4 100 14 98 22 90C50 64 110 54 176 54Q192 20 214 -22Q220 24 240 58C310 66 370 92 432 100Q456 82 490 80Q478 100 462 108Q478 120 484 142Q450 136 430 120C360 130 290 160 200 162L146 161Q164 186 158 208Q116 200 100 156C60 150 14 134 0 112Z M62 94Q76 108 106 96Q90 78 62 94Z M3 116Q36 122 58 116Q84 126 100 156M220 160C240 124 290 106 336 116C310 130 290 128 282 152M100 156Q116 138 146 161 M50 106A1 1 0 0 1 54 106A1 1 0 0 1 50 106Z"
    },
    {
      "name": "Blue whale",
      "size": "30 m long",
      "color": "#7cc8ff",
      "caption": "The largest animal alive feeds almost entirely on krill, and can swallow millions in a day.",
      "compare": [
        {"with": "Diver", "text": "It is as long as {times} divers."},
        {"with": "Antarctic krill", "text": "It would take {times} krill, end to end, to match its length."}
      ],
      "outline": "M0 40C20 26 70 16 112 10Q120 4 130 9C220 0 340 8 440 28L458 16Q456 28 466 33L548 48Q570 26 604 20Q594 44 578 55Q594 68 600 92Q566 84 546 64C470 72 400 98 300 104L214 105Q232 124 246 140Q200 132 172 103C100 100 36 80 0 40Z M2 41Q70 40 112 52Q124 58 134 56M22 53Q90 62 160 72M40 65Q100 76 166 83M66 79Q116 89 168 93M172 103Q176 80 196 88L214 105M210 82L276 90M214 93L266 97 M137 48A1 1 0 0 0 143 48A1 1 0 0 0 137 48Z"
    },
    {
      "name": "Titanic",
      "size": "269 m long",
      "color": "#ffb38a",
      "caption": "Her wreck lies 3.8 km down in the North Atlantic.",
      "compare": [
        {"with": "Blue whale", "text": "About {times} blue whales long."}
      ],
      "outline": "M0 76H76V82H104V64H116V56H420V64H446V82H486V77H538L536 92L524 102V128H12Q4 128 3 118Z M160 56L165 16H181L176 56ZM164 24h16M222 56L227 16H243L238 56ZM226 24h16M284 56L289 16H305L300 56ZM288 24h16M346 56L351 16H367L362 56ZM350 24h16 M2 107H524M104 82H446M112 73H440M122 64H414M72 76L80 -2M452 82L460 2M0 76L80 4L460 8L538 77"
    },
    {
      "name": "Burj Khalifa",
      "size": "828 m tall",
      "color": "#c9b0ff",
      "caption": "A skyscraper of 163 floors. The ocean's average depth would cover four of them, one on another.",
      "compare": [
        {"with": "Titanic", "text": "As tall as {times} Titanics."}
      ],
      "outline": "M-80 828V800H-68V720H-56V610H-44V480H-32V340H-21V230H-12V160H-6V90H-2L0 0L2 90H5V130H10V200H19V280H29V410H41V545H53V670H66V770H80V828Z M-32 480V828M-12 230V828M10 200V828M29 410V828M53 670V828M-56 720V828"
    },
    {
      "name": "Mount Everest",
      "size": "8849 m tall",
      "color": "#dfeaf0",
      "caption": "The highest mountain, measured from sea level.",
      "outline": "M0 354L70 268L104 250L160 168L196 150L236 84L262 76L330 0L372 48L396 44L424 14L470 84L500 96L548 176L590 200L640 280L720 354Z M196 150L246 140L270 172L312 128L352 176L392 132L436 168L468 136L548 176M330 0L318 70L340 104L312 128M424 14L420 84L392 132M352 176L330 250L356 310M160 168L180 240L150 300M468 136L500 240L480 290"
    },
    {
      "name": "Mariana Trench",
      "size": "10.9 km deep",
      "color": "#4fa8ff",
      "caption": "A slice of the deepest sea, with a line every two kilometers. Stand Everest at the bottom, and its peak would be two kilometers under water.",
      "compare": [
        {"with": "Burj Khalifa"},
        {"with": "Prochlorococcus", "as": "Copepod"}
      ],
      "outline": "M0 0q10 7 20 0q10 7 20 0q10 7 20 0q10 7 20 0q10 7 20 0q10 7 20 0q10 7 20 0q10 7 20 0q10 7 20 0q10 7 20 0q10 7 20 0q10 7 20 0q10 7 20 0q10 7 20 0q10 7 20 0q10 7 20 0q10 7 20 0q10 7 20 0q10 7 20 0q10 7 20 0q10 7 20 0q10 7 20 0q10 7 20 0q10 7 20 0q10 7 20 0q10 7 20 0q10 7 20 0q10 7 20 0q10 7 20 0q10 7 20 0q10 7 20 0q10 7 20 0q10 7 20 0q10 7 20 0q10 7 20 0q10 7 20 0q10 7 20 0q10 7 20 0q10 7 20 0q10 7 20 0V128L750 134L700 146L660 148L610 166L560 176L510 196L470 204L440 218H380L350 204L320 198L286 176L250 170L210 146L170 142L120 118L70 112L0 92Z M0 40H800M0 80H800M124 120H800M234 160H630M330 200H490"
    }
  ]
}
