// Where the threads lie across the picture of the loom.

const middle = 210.0
const widest_warp = 272.0
const widest_pitch = 24.0

pub data Warp { left: F64, pitch: F64, width: F64 }

pub fn Warp.of(threads: Int) -> Warp {
  pitch = min(widest_pitch, widest_warp / F64(threads))
  width = pitch * F64(threads)
  Warp { left: middle - width / 2.0, pitch, width }
}

pub fn Warp.x(self, thread: Int) -> F64 { @left + (F64(thread) + 0.5) * @pitch }
