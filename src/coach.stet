// The coach says what moves would lead to, by playing them on copies of the game.
import ./dots { Strand }
import ./game { Cook, Game, Turn, is_turn, played, points }
import ./search

part coach/forecasts, coach/hints, coach/review, coach/terms
