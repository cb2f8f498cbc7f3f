// What the fryer, the tickets and the till draw, which is the player's game unless a lesson is on.
import ./lesson
import ./shop

pub live game = lesson.game else shop.game

pub live title = lesson.title else shop.pick.title()
