// What the fryer, the tickets and the till draw: a lesson's game if one is on, or else the player's.
import ./lesson
import ./shop

pub live game = lesson.game else shop.game

pub live title = lesson.title else shop.pick.title()
