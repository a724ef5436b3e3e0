// What the riders wear. Friends dress alike, so that a party can be told by its coat or its hat.
import browser
import ../house { Party }
import ./pen { Pen, block, disc, gold, ink, line, oval, polygon }

pub table coat_of(party: Party) -> Literal {
  :toppers   => "#3b3a45"
  :jesters   => "#e8639f"
  :admirals  => "#17a0a6"
  :wizards   => "#7a4cc2"
  :bakers    => "#ffffff"
  :gardeners => "#4c9130"
}

// The origin is the middle of the head, and the unit is about its width.
pub fn paint_hat(pen: Pen, party: Party) {
  coat = coat_of(party)
  match party {
    :toppers => {
      oval(pen, coat, 0.0, -0.22, 0.52, 0.14)
      block(pen, coat, -0.3, -0.95, 0.6, 0.72)
      block(pen, "#b9b4c4", -0.3, -0.45, 0.6, 0.13)
    }
    :jesters => {
      for (x, y) in [(-0.65, -0.55), (0.0, -0.9), (0.65, -0.55)] {
        polygon(pen, coat, [(-0.36, -0.1), (x, y), (0.36, -0.1)])
        disc(pen, gold, x, y, 0.11)
      }

      oval(pen, coat, 0.0, -0.24, 0.38, 0.2)
    }
    :admirals => {
      polygon(pen, "#0d6c75", [(-0.78, -0.1), (-0.28, -0.68), (0.28, -0.68), (0.78, -0.1)])
      line(pen, gold, 0.07, [(-0.78, -0.1), (-0.28, -0.68), (0.28, -0.68), (0.78, -0.1)])
    }
    :wizards => {
      oval(pen, coat, 0.0, -0.2, 0.56, 0.15)
      polygon(pen, coat, [(-0.35, -0.2), (0.14, -1.25), (0.35, -0.2)])
      disc(pen, gold, 0.04, -0.55, 0.09)
    }
    :bakers => {
      block(pen, "#e4e2ea", -0.3, -0.6, 0.6, 0.45)
      for x in [-0.28, 0.0, 0.28] { disc(pen, coat, x, -0.78 + 0.3 * x.abs(), 0.26) }
    }
    :gardeners => {
      polygon(pen, "#b9683a", [(-0.4, -0.14), (-0.26, -0.66), (0.26, -0.66), (0.4, -0.14)])
      line(pen, coat, 0.16, [(-0.24, -1.0), (0.0, -0.72), (0.22, -1.06)])
    }
  }
}

pub fn paint_whip_hat(pen: Pen) {
  line(pen, gold, 0.3, [(0.0, -0.5), (0.08, -1.0), (0.4, -1.25)])
  oval(pen, ink, 0.0, -0.2, 0.66, 0.17)
  oval(pen, ink, 0.0, -0.36, 0.38, 0.3)
}
