// A dream combines shapes that no drawing has put together. It's kept as a recipe: a skeleton, and
// the shapes to hang on it.
import json { Json }
import math { tau }
import random { Rng }
import ./choosing { Placement }
import ./figure { Figure, Pose, framing }
import ./sculpting { figure_at }
import ./shapes { Shape }
import ./vector { Vector, heading }

pub type Form = flower | creature | tree

// The body, the limb and the trim are places in the vocabulary.
pub data Dream { form: Form, body: Size, limb: Size, trim: Size, seed: u32, dreamed_at: Moment }
  where body != limb

pub Dream is Json

pub fn Dream.uses(self, slot: Int) -> Bool { slot == @body or slot == @limb or slot == @trim }
pub fn Dream.fits(self, size: Int) -> Bool { @body < size and @limb < size and @trim < size }

// The same dream, once a shape that isn't in it has left, and the later ones have moved up a place.
pub fn Dream.without(self, gone: Int) -> Dream {
  require gone >= 0 and not @uses(gone)

  Dream {
    ..self,
    body: moved_up(@body, gone),
    limb: moved_up(@limb, gone),
    trim: moved_up(@trim, gone),
  }
}

// Whether they're one dream, though its shapes may have moved.
pub fn Dream.is_same_as(self, other: Dream) -> Bool {
  @seed == other.seed and @dreamed_at == other.dreamed_at
}

fn moved_up(slot: Size, gone: Size) -> Size {
  if slot > gone { slot - 1 } else { slot }
}

// The better loved a shape is, the more often it's dreamed of.
pub fn dream_up(vocabulary: [Shape], seed: u32, now: Moment) -> Dream {
  require vocabulary.size >= 2
  claim result.fits(vocabulary.size)

  var rng = random.new(seed)
  var weights = vocabulary.map(shape => F64(shape.love) + 60.0)
  body = pick(edit rng, weights)
  weights[body] = 0.0
  limb = pick(edit rng, weights)
  weights[limb] /= 10.0
  trim = pick(edit rng, weights)
  Dream { form: Form.all[rng.below(Form.all.size)], body, limb, trim, seed, dreamed_at: now }
}

fn pick(edit rng: Rng, weights: [F64]) -> Size {
  claim result < weights.size

  rng.weighted(weights) else panic("some shape always has a weight")
}

// The dream's shapes, in their places on the sheet.
pub fn Dream.placements(self, vocabulary: [Shape]) -> List<Placement> {
  var rng = random.stream(@seed, 1)
  bones = match @form {
    :flower => @flower(edit rng)
    :creature => @creature(edit rng)
    :tree => @tree(edit rng)
  }

  loose =
    bones.map(bone => Placement { slot: bone.slot, pose: bone.pose(vocabulary[bone.slot].figure) })
  points = loose.flat_map(placement => figure_at(vocabulary, placement).points())
  frame = framing(points, Vector { x: 500.0, y: 500.0 }, 440.0)
  loose.map(each => {
    pose = Pose {
      ..each.pose,
      turn: each.pose.turn * frame.turn.x,
      shift: frame.place(each.pose.shift),
    }

    Placement { slot: each.slot, pose }
  })
}

// A line of the skeleton, along which a shape is laid.
data Bone { slot: Size, from: Vector, to: Vector, is_mirrored: Bool = false }

// Lays the figure's longest axis along the bone. That's at least 2 long, unless the figure has no
// size.
fn Bone.pose(self, figure: Figure) -> Pose {
  facing = figure.placed(Pose { is_mirrored: @is_mirrored })
  tip = facing.farthest_from(facing.spine.points[0])
  root = facing.farthest_from(tip)
  (axis, span) = (tip - root, @to - @from)
  turn = Vector { x: axis.dot(span), y: axis.cross(span) } / max(axis.dot(axis), 1.0)
  Pose { turn, shift: @from - root.turned_by(turn), is_mirrored: @is_mirrored }
}

// Each bone, followed by its reflection from left to right.
fn with_reflections(bones: [Bone]) -> List<Bone> {
  mirror = Pose { is_mirrored: true }
  bones.flat_map(bone => {
    (from, to) = (mirror.place(bone.from), mirror.place(bone.to))
    [bone, Bone { slot: bone.slot, from, to, is_mirrored: not bone.is_mirrored }]
  })
}

const up = -tau / 4.0

fn Dream.flower(self, edit rng: Rng) -> List<Bone> {
  petals = rng.between(5, 7)
  twist = rng.float() * 0.5
  var bones: List<Bone> = [Bone { slot: @trim, from: heading(up) * -0.2, to: heading(up) * 0.2 }]
  for i in 0..petals {
    angle = up + tau * F64(i) / F64(petals)
    bones.push(Bone { slot: @body, from: heading(angle) * 0.24, to: heading(angle + twist) * 0.85 })
  }

  for i in 0..petals {
    angle = up + twist + tau * (F64(i) + 0.5) / F64(petals)
    bones.push(Bone { slot: @limb, from: heading(angle) * 0.74, to: heading(angle) * 1.15 })
  }

  bones
}

// A creature has a body in two halves, a head, and limbs down each side.
fn Dream.creature(self, edit rng: Rng) -> List<Bone> {
  shoulder = Vector { x: 0.1 + rng.float() * 0.15, y: -0.45 }
  hip = Vector { x: rng.float() * 0.2, y: 0.5 }
  var half: List<Bone> = [Bone { slot: @body, from: hip, to: shoulder }]
  for i in 0..3 {
    joint = shoulder.toward(hip, F64(i) / 2.0) + Vector { x: 0.16 }
    reach = heading(F64(i - 1) * (0.55 + rng.float() * 0.5)) * (0.45 + rng.float() * 0.3)
    half.push(Bone { slot: @limb, from: joint, to: joint + reach })
  }

  brow = shoulder + Vector { x: -0.04, y: -0.08 }
  half.push(Bone { slot: @trim, from: brow, to: brow + heading(up + rng.float() * 0.5) * 0.4 })
  with_reflections(half)
}

fn Dream.tree(self, edit rng: Rng) -> List<Bone> {
  spread = 0.55 + rng.float() * 0.4
  fork = heading(up + spread) * 0.72
  var half: List<Bone> = [Bone { slot: @limb, from: Vector {}, to: fork }]
  for side in [-1.0, 1.0] {
    angle = up + spread * (1.0 + side * 0.85)
    tip = fork + heading(angle) * 0.48
    half.push(Bone { slot: @limb, from: fork, to: tip, is_mirrored: side < 0.0 })
    half.push(Bone { slot: @trim, from: tip, to: tip + heading(angle + side * 0.4) * 0.34 })
  }

  [Bone { slot: @body, from: Vector { y: 0.95 }, to: Vector {} }].list() + with_reflections(half)
}
