// The ready-made containers.
import ./silhouette { Silhouette }

pub const cat = Silhouette.from_paths([
  // The body and the tail
  """
    M 400 300 C 445 160 530 72 660 72 C 835 72 962 215 962 400 C 962 610 800 730 560 730
    C 420 730 300 728 200 706 C 105 685 40 630 36 565 C 34 525 78 508 104 538
    C 150 596 220 628 335 640 C 500 657 720 665 812 545 C 745 608 640 622 540 618
    C 480 616 420 620 375 612 C 330 604 318 560 345 525 Z
    """,
  // The head
  """
    M 118 320 C 98 268 90 212 98 158 C 150 174 196 202 230 238 C 256 230 285 227 312 231
    C 338 190 372 156 414 134 C 436 186 442 244 433 296 C 464 336 474 390 457 440
    C 432 515 360 552 288 555 C 200 559 120 514 100 440 C 89 398 97 355 118 320 Z
    """,
  // The eyes, nose and mouth
  "M 172 408 C 186 432 220 432 238 408",
  "M 318 400 C 338 422 372 418 384 392",
  "M 270 454 L 294 452 L 283 467 L 270 454",
  "M 283 467 C 283 488 262 492 252 482",
  "M 283 467 C 286 487 306 489 315 477",
  // The whiskers
  "M 150 462 C 110 456 70 460 40 470",
  "M 158 482 C 130 484 104 492 84 502",
  "M 410 446 C 445 434 480 432 512 436",
  "M 406 468 C 440 466 470 472 498 484",
])

pub const teapot = Silhouette.from_paths([
  // The handle
  """
    M 725 270 C 830 185 975 225 975 375 C 975 510 865 600 735 615 L 750 540
    C 835 520 898 462 898 378 C 898 290 820 280 760 345 Z
    """,
  // The spout
  """
    M 265 610 C 150 590 122 500 108 410 C 98 345 78 290 22 238 C 55 218 95 218 122 232
    C 185 280 180 390 262 405 Z
    """,
  // The lid
  """
    M 360 200 C 365 150 420 122 478 114 C 440 85 458 30 510 30 C 562 30 580 85 542 114
    C 600 122 655 150 660 200 Z
    """,
  // The pot
  """
    M 345 200 L 675 200 C 765 260 810 350 810 450 C 810 560 750 645 680 690 L 695 728 L 325 728
    L 340 690 C 270 645 210 560 210 450 C 210 350 255 260 345 200 Z
    """,
])

pub const heart = Silhouette.from_paths([
  """
    M 500 185 C 545 85 620 36 712 36 C 835 36 925 130 925 262 C 925 470 660 590 500 732
    C 340 590 75 470 75 262 C 75 130 165 36 288 36 C 380 36 455 85 500 185 Z
    """,
])

pub const whale = Silhouette.from_paths([
  // The body and the flukes
  """
    M 28 450 C 28 290 150 195 325 195 C 520 195 590 340 680 395 C 745 434 790 380 785 290
    C 710 275 650 215 648 115 C 720 120 790 145 822 205 C 850 140 910 105 980 95
    C 990 195 950 268 878 292 C 895 540 700 690 380 690 C 160 690 28 610 28 450 Z
    """,
  // The flipper
  "M 395 590 C 405 675 480 735 590 738 C 585 660 545 600 490 570 C 455 552 395 555 395 590 Z",
  // The mouth and the eye
  "M 34 510 C 100 562 190 562 250 520",
  "M 232 440 C 244 460 272 460 284 440",
  // The spray
  "M 290 180 C 288 110 255 62 195 78",
  "M 300 180 C 302 105 340 58 398 78",
  "M 295 180 L 295 40",
])
