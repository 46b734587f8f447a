// What the shaft puts on a body's flange. That's found by statics, from all that's aft of it.
import ./beam { mm_per_m }
import ./shaft { Load, Shaft }
import ./vectors { dot }

// The shear is the net upward force, and the moment is positive where the shaft sags.
pub data Forces { shear_n: F64 = 0.0, moment_nm: F64 = 0.0 }

// What the forces gain for each µm of shims on each pad.
pub data Gains { shear_n: List<F64>, moment_nm: List<F64> }

pub fn forces(shaft: Shaft, flange_mm: Int, point_loads: [Load], bearing_loads: [F64]) -> Forces {
  var total = from_bearings(shaft, flange_mm, bearing_loads), from_mm = 0
  for segment in shaft.segments {
    if from_mm >= flange_mm { break }
    length_mm = F64(min(segment.length_mm, flange_mm - from_mm))
    total.push_up(
      -segment.weight_n_per_mm() * length_mm,
      F64(flange_mm - from_mm) - length_mm / 2.0,
    )
    from_mm += segment.length_mm
  }

  for load in point_loads {
    if not is_aft(load.at_mm, flange_mm) { continue }
    total.push_up(-load.down_n, F64(flange_mm - load.at_mm))
    total.moment_nm -= load.moment_nm
  }

  total
}

// `load_gains[i][p]` is the load that bearing i gains for each µm on pad p.
pub fn Gains.new(shaft: Shaft, flange_mm: Int, load_gains: [List<F64>]) -> Gains {
  by_pad = List.filled_by(load_gains[0].size, pad => {
    from_bearings(shaft, flange_mm, load_gains.map(gains => gains[pad]))
  })

  Gains {
    shear_n: by_pad.map(gained => gained.shear_n),
    moment_nm: by_pad.map(gained => gained.moment_nm),
  }
}

pub fn Forces.after_shims(self, gains: Gains, heights_um: [F64]) -> Forces {
  Forces {
    shear_n: @shear_n + dot(gains.shear_n, heights_um),
    moment_nm: @moment_nm + dot(gains.moment_nm, heights_um),
  }
}

fn from_bearings(shaft: Shaft, flange_mm: Int, loads_n: [F64]) -> Forces {
  var total = Forces {}
  for i, bearing in shaft.bearings {
    if is_aft(bearing.at_mm, flange_mm) {
      total.push_up(loads_n[i], F64(flange_mm - bearing.at_mm))
    }
  }

  total
}

// What's exactly at the flange counts as forward of it.
fn is_aft(at_mm: Int, flange_mm: Int) -> Bool { at_mm < flange_mm }

fn Forces.push_up(edit self, up_n: F64, arm_mm: F64) {
  @shear_n += up_n
  @moment_nm += up_n * arm_mm / mm_per_m
}
