// The geometry again, for proofs, in numbers that can't overflow. Claims about a whole tree are
// written with these, and geometry.stet is proved to agree with them.
import ./geometry { Frame, Motion, Orientation }

pub spec data Exact { x: Int, y: Int, swaps: Bool, flips_x: Bool, flips_y: Bool }

pub spec fn exactly(frame: Frame) -> Exact {
  Orientation { swaps, flips_x, flips_y } = frame.orientation
  Exact { x: frame.origin.x, y: frame.origin.y, swaps, flips_x, flips_y }
}

pub spec fn upright(x: Int, y: Int) -> Exact {
  Exact { x, y, swaps: false, flips_x: false, flips_y: false }
}

pub spec fn nested(outer: Exact, inner: Exact) -> Exact {
  across = if outer.swaps { inner.y } else { inner.x }
  down = if outer.swaps { inner.x } else { inner.y }
  Exact {
    x: if outer.flips_x { outer.x - across } else { outer.x + across },
    y: if outer.flips_y { outer.y - down } else { outer.y + down },
    swaps: outer.swaps != inner.swaps,
    flips_x: outer.flips_x != (if outer.swaps { inner.flips_y } else { inner.flips_x }),
    flips_y: outer.flips_y != (if outer.swaps { inner.flips_x } else { inner.flips_y }),
  }
}

// Where a motion about the pixel at `center` takes a frame.
pub spec fn moved(motion: Motion, frame: Exact, center: Exact) -> Exact {
  match motion {
    :shift(step) => Exact { ..frame, x: frame.x + step.x, y: frame.y + step.y }
    :flip_x => Exact { ..frame, x: 2 * center.x - frame.x, flips_x: not frame.flips_x }
    :flip_y => Exact { ..frame, y: 2 * center.y - frame.y, flips_y: not frame.flips_y }
    :turn => Exact {
      x: center.x - (frame.y - center.y),
      y: center.y + (frame.x - center.x),
      swaps: not frame.swaps,
      flips_x: not frame.flips_y,
      flips_y: frame.flips_x,
    }
    :reflect(mirror) => match mirror.direction {
      :left_to_right => Exact {
        ..frame,
        x: mirror.first + mirror.last - frame.x,
        flips_x: not frame.flips_x,
      }
      :top_to_bottom => Exact {
        ..frame,
        y: mirror.first + mirror.last - frame.y,
        flips_y: not frame.flips_y,
      }
    }
  }
}
