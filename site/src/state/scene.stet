// The world that the page shows. Only this file can change it, so each way of doing that is here.
import shading { Vec2 }
import ../lens { Bench, Magnification }
import ../motion/dials { Dials }
import ../rules/gas { Gas }
import ../stage { Stage }
import ../tube/layout { Layout }
import ../tube/signs { Sign }
import ../world { Pace, World }

pub var world = first_world()

fn first_world() -> World {
  var first = World(Sign.cocktail.layout(:neon))
  first.warm_up(Dials {})
  first
}

pub fn step(dials: Dials, pace: Pace) { @world.step(dials, pace) }

// ## The sign

pub live tube_count = @world.layout.parts.size
pub live chosen_tube = @world.chosen
pub live are_lit = List.filled_by(@tube_count, index => @world.circuit.is_switched_on(index))
pub live filling = @world.discharge().plasma.gas
pub live obstacle = @world.layout.obstacle()

pub fn hang(take sign: Layout, chosen: Size = 0) { @world.hang(sign, chosen: chosen) }

pub fn refill(chosen: Gas) { @world.refill(chosen) }

pub fn choose(index: Size) { @world.choose(index) }

pub fn set_lit(is_on: Bool) { @world.switch_chosen(is_on) }

// ## The lens

pub live magnification = @world.lens.magnification()

pub fn resize(stage: Stage) { @world.resize(stage) }

pub fn magnify(level: Magnification) { @world.magnify(level) }

pub fn aim_lens(point: Vec2) { @world.aim_lens(point) }

pub fn move_lens(uv_moved: Vec2, scale: F32, uv: Vec2) { @world.move_lens(uv_moved, scale, uv) }

// ## The magnet and the torch

pub fn move_tool(position: Vec2?) { @world.move_tool(position) }

pub fn flip_magnet() { @world.flip_magnet() }

pub fn put_magnet_away() { @world.put_magnet_away() }

pub fn rest_flame() { @world.rest_flame() }

// ## Bending a tube

pub fn start_new_sign() { @world.start_new_sign() }

pub fn start_addition(bench: Bench?) { @world.start_addition(bench) }

pub fn extend_line() { @world.extend_line() }

pub fn wipe_line() { @world.wipe_line() }

pub fn stop_bending() { @world.stop_bending() }
