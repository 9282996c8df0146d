// What the player is told of the rules, in the introduction and by `help`.
import ./cathedral { Part, carting_pence, stone_pence, yearly_courses }
import ./coinage { full_weight, penny }
import ./epitaph { coin_points, full_score, peace_points, roof_points }
import ./offerings { grudging_anger, pilgrims_pence, plate_percent }
import ./realm { anger_fade_percent }
import ./wording { paragraph }
import ./year { fatal_anger, fatal_leaks, reign_years }

pub fn introduction(seed: u32) -> Text {
  paragraphs = [
    "THE KING'S BAD PENNY (reign {seed})",
    "You are King Osric. Your father left you an honest penny, with 24 grains of silver in it, "
      + "and a roof with rather a lot of sky in it. The taxes will barely pay the soldiers. But "
      + "you own the mint, and who would miss a few grains?",
    "Survive {reign_years} years. Leaks breed leaks, and the roof falls in at {fatal_leaks}. "
      + "{anger_rule} History will judge the coin that you leave.",
    "The bishop would also like a cathedral, and history will count every course of stone that "
      + "you leave standing. He doesn't ask where the money is to come from.",
    "You might begin with these, one to a line: melt all, mint 18, pay, repair, next.",
  ]

  paragraphs.map(text => paragraph(text)).join("\n\n") + "\n"
}

pub const help_text = """
  mint GRAINS [COINS]    strike bullion into pennies of 1 to 24 grains of silver
  remint GRAINS [COINS]  melt this year's pennies, and mint with other silver
  melt ISSUE [COINS]     melt the treasury's coins of one issue, such as old or y3
  melt all               melt the whole treasury down
  pay [PENCE]            pay the soldiers' wages
  repair [LEAKS]         have the castle's roof mended
  build [COURSES]        lay courses of stone on the cathedral
  recall ISSUE           swap the people's coins of an issue for this year's
  proclaim ISSUE PENCE   declare each coin of an issue worth 0.5, 1, 1.5 or 2d
  next                   end the year
  look                   see how things stand
  account                read last year's account again
  follow ISSUE           follow one issue through every year's account
  coins                  see what's in each issue, and what people think is
  quit                   abdicate
  Leave out an amount in brackets, or type all for it, to do as much as you can.
  The year's first order to mint cuts its dies, and later ones use the same.
  You may remint to cut them afresh, for free, until you've paid out any of this
  year's pennies. A recall melts the coins that come in, and you keep or make up
  the difference. You always spend your poorest coins first.
  {paragraph(anger_rule)}
  {paragraph(building_rule)}
  {paragraph(offerings_rule)}
  {paragraph(score_rule)}
  """

// How `year.pass` judges anger, as the introduction and help both tell it.
const anger_rule = "When you type next, anger first fades by {anger_fade_percent}%. "
  + "The year's own grievances are then added, and an estate that's then at {fatal_anger} or more "
  + "deposes you."

const building_rule = "You may lay {yearly_courses} courses a year. Each costs {carting_pence}d to "
  + "the farmers for carting and {stone_pence}d to the merchants for stone, at their own prices, "
  + "and both must be paid in full. The choir is finished at {Part.choir.courses} courses, the "
  + "shrine at {Part.shrine.courses} and the spire at {Part.spire.courses}, which ends the work. "
  + "If you lay none all year, one falls, but not in a drought or from a finished part."

const offerings_rule = "Offerings come after taxes, from the year that a part is finished. The "
  + "choir brings the plate: {plate_percent}% of the purse of each estate whose anger is under "
  + "{grudging_anger} when you type next, before it fades. The shrine also brings pilgrims, with "
  + "{pilgrims_pence}d of the poorest coins abroad, or all that's there if it's less."

const score_rule = "If you survive, history scores you out of {full_score}: {coin_points} for "
  + "the coin, {roof_points} for the roof, {peace_points} for the peace and {Part.spire.courses} "
  + "for the cathedral, at one for each standing course. No coin is judged to hold more than "
  + "{full_weight} grains for each 1d that it passes for, so one at 0.5d counts as "
  + "{full_weight / penny} at most."
