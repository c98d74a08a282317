Plenary
=======
Speeches in EN, FR, DE, ES, PL.
NOT COVERED: 1 pair of languages.

EN booth, for 220 listeners
  !! Alice Hart speaks EN, and understands FR, PL.
       Needed by 370 listeners, for PL→EN, PL→FR, PL→DE.
     Tom Reed speaks EN, and understands FR, DE, ES.
  From EN: nothing to interpret
  From FR: direct (Alice Hart or Tom Reed)
  From DE: direct (Tom Reed)
  From ES: direct (Tom Reed)
  From PL: direct (Alice Hart)

FR booth, for 90 listeners
     Claire Dubois speaks FR, and understands EN, DE.
     Luc Moreau speaks FR, and understands EN, ES.
  From EN: direct (Claire Dubois or Luc Moreau)
  From FR: nothing to interpret
  From DE: direct (Claire Dubois)
  From ES: direct (Luc Moreau)
  From PL: relay (Claire Dubois or Luc Moreau), listening to the EN booth (Alice Hart)

DE booth, for 60 listeners
   ! Jonas Weber speaks DE, and understands EN, FR.
       Needed by 60 listeners, for PL→DE.
     Petra Vogel speaks DE, and understands FR, ES.
  From EN: direct (Jonas Weber)
  From FR: direct (Jonas Weber or Petra Vogel)
  From DE: nothing to interpret
  From ES: direct (Petra Vogel)
  From PL: relay (Jonas Weber), listening to the EN booth (Alice Hart)

ES booth, for 45 listeners
     Inés Ortega speaks ES, and understands FR, PT.
     Mateo Ruiz speaks ES, and understands FR, DE.
  From EN: relay (Inés Ortega or Mateo Ruiz), listening to the FR booth (Claire Dubois or Luc Moreau)
  From FR: direct (Inés Ortega or Mateo Ruiz)
  From DE: direct (Mateo Ruiz)
  From ES: nothing to interpret
  From PL: NOT COVERED

Budget
======
Speeches in EN, FR, DE.

EN booth, for 30 listeners
     Nora Quinn speaks EN, and understands FR, DE.
     Sam Okafor speaks EN, FR, and understands DE.
  From EN: nothing to interpret
  From FR: direct (Nora Quinn or Sam Okafor)
  From DE: direct (Nora Quinn or Sam Okafor)

FR booth, for 18 listeners
     Agnès Nowak speaks FR, and understands EN, DE, PL.
     Yves Marchand speaks FR, and understands EN.
  From EN: direct (Agnès Nowak or Yves Marchand)
  From FR: nothing to interpret
  From DE: direct (Agnès Nowak)

DE booth, for 12 listeners
     Katrin Lange speaks DE, and understands EN, FR.
     Emil Brandt speaks DE, and understands EN.
  From EN: direct (Katrin Lange or Emil Brandt)
  From FR: direct (Katrin Lange)
  From DE: nothing to interpret

Fisheries
=========
Speeches in EN, ES, PT.

EN booth, for 25 listeners
   ! Grace Lim speaks EN, and understands ES, PT.
       Needed by 65 listeners, for PT→EN, PT→ES.
     Owen Price speaks EN, and understands ES.
  From EN: nothing to interpret
  From ES: direct (Grace Lim or Owen Price)
  From PT: direct (Grace Lim)

ES booth, for 40 listeners
     Lucía Vega speaks ES, and understands EN, FR.
     Pablo Soler speaks ES, and understands EN.
  From EN: direct (Lucía Vega or Pablo Soler)
  From ES: nothing to interpret
  From PT: relay (Lucía Vega or Pablo Soler), listening to the EN booth (Grace Lim)

PT booth, for 15 listeners
   ! Rui Costa speaks PT, and understands EN, ES.
       Needed by 15 listeners, for EN→PT, ES→PT.
  From EN: direct (Rui Costa)
  From ES: direct (Rui Costa)
  From PT: nothing to interpret

Off duty
========
Beatriz Lopes speaks PT, ES, and understands FR.
Hanna Roth speaks DE, and understands EN, IT.

!  marks someone whose absence would leave a pair of languages uncovered.
!! means that 100 or more listeners depend on them.
