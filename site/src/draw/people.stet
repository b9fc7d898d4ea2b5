// The customers, who are round and pastel, like scoops.
import shading { Rgb, Vec2, abs, fract, mix, smoothstep, srgb, vec2 }
import ./figures { Figure }
import ./paint { Ink, circle, cocoa, cream, oval, paint_cone }

const rainbow: [Rgb; _] = [
  srgb(0xff9ebb),
  srgb(0xffb98f),
  srgb(0xffe07d),
  srgb(0x8fe3bd),
  srgb(0x8ccdf7),
  srgb(0xc3a6f7),
]

const tickets_per_color = 6

// Each ticket's color is a little on from the last, so a rainbow flows along a line as it's served.
pub fn color_of_ticket(ticket: Int) -> Rgb {
  step = ticket / tickets_per_color
  between = F32(ticket % tickets_per_color) / tickets_per_color
  rainbow[step % rainbow.size].mix(rainbow[(step + 1) % rainbow.size], between)
}

const fair_skin = srgb(0xffe6d2)
const dark_skin = srgb(0xb57c55)
const fair_hair = srgb(0xf0b866)
const dark_hair = srgb(0x7a5048)

// A customer's mood is how weary they are of waiting. They slump, and their smile turns over.
pub fn paint_customer(edit ink: Ink, at: Vec2, person: Figure) {
  slump = person.mood * 1.6
  ink.lay_shadow(oval(at, 5, 1.7))
  ink.lay_outlined(
    oval(at - vec2(0, -4 + slump * 0.4), 4.7 + slump * 0.3, 4.4 - slump * 0.4),
    person.color,
    0.6,
  )

  head = at - vec2(0.5 + slump * 0.4, -9.4 + slump * 1.3)
  ink.lay_outlined(circle(head, 2.9), fair_skin.mix(dark_skin, person.seed.powi(2)), 0.4)
  hair = max(circle(head, 3.1), -circle(head - vec2(0.9, 1.5), 3))
  ink.lay(hair, fair_hair.mix(dark_hair, smoothstep(0, 0.7, fract(person.seed * 13))))

  face = head - vec2(0.7, 0.3)
  curve = mix(-0.7, 0.7, person.mood) * (face.x * face.x - 0.4)
  ink.lay(circle(vec2(abs(face.x) - 1, face.y), 0.36), cocoa)
  ink.lay(max(abs(face.y - 1.2 - curve) - 0.17, abs(face.x) - 0.85), cocoa, 0.8)
}

pub fn paint_stroller(edit ink: Ink, at: Vec2, person: Figure) {
  paint_customer(edit ink, at, person)
  paint_cone(edit ink, at - vec2(6, -4), 0.85, cream.mix(person.color, 0.35))
}
