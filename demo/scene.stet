// Makes up what a rear radar sees as a car reverses into a parking space.
import radarcoder { Band, Detector, Grid }
import random

// The receiver's mean noise.
pub const noise = 1000

// It flags a cell that's 11 dB over the mean of its 248 neighbors.
pub const detector = Detector {
  distance: Band { guard: 2, training: 8 },
  speed: Band { guard: 2, training: 4 },
  threshold_percent: 1260,
}

// Its place is in shares of the grid's sides, and standing still is a speed of 0.5.
type Echo { distance: F64, speed: F64, power: F64 }

// `drift` multiplies the receiver's noise, and at the bumper that noise is `rise` times higher.
pub data Weather { drift: F64 = 1.0, rise: F64 = 1.0 }

pub fn snapshot(
  frame: Size,
  distances: Size = 256,
  speeds: Size = 128,
  weather: Weather = Weather {},
) -> Grid {
  traveled = 0.003 * F64(frame % 100)
  echoes = [
    Echo { distance: 0.80 - traveled, speed: 0.45, power: 3e7 },  // A wall.
    Echo { distance: 0.55 - traveled, speed: 0.46, power: 2e6 },  // A parked car.
    Echo { distance: 0.40 - traveled, speed: 0.45, power: 9e4 },  // A bollard.
    Echo { distance: 0.30 + traveled, speed: 0.62, power: 2e4 },  // A child, who's barely visible.
  ]

  var rng = random.new(frame), power = List<u32>()
  for distance in 0..distances {
    nearness = 1.0 - F64(distance) / F64(distances)
    receiver = weather.drift * (1.0 + (weather.rise - 1.0) * nearness.powi(4))
    for speed in 0..speeds {
      // The bumper leaks into the nearest rows, and the ground returns a ridge at the car's speed.
      leak = 30.0 / (1.0 + F64(distance)).powi(2)
      ground = 40.0 * blur(F64(speed) - 0.45 * F64(speeds)) / (1.0 + F64(distance) / 20.0)
      var cell = -F64(noise) * (receiver + leak + ground) * (1.0 - rng.float()).ln()
      for echo in echoes {
        cell += echo.power * blur(F64(distance) - echo.distance * F64(distances))
          * blur(F64(speed) - echo.speed * F64(speeds))
      }

      power.push(u32(cell.to_int_clamped(0, u32.max_value())))
    }
  }

  Grid.new(distances, speeds, power)
}

// The share of an echo that spills this many cells away.
fn blur(cells: F64) -> F64 {
  if cells.abs() < 6.0 { (-0.7 * cells * cells).exp() } else { 0.0 }
}
