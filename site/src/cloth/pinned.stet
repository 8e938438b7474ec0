// Puts HTML at a place on the cloth. The numbers are in stitches.
import ../art/layout { cloth_height, cloth_width }

pub view Pinned(x: F64, y: F64, width: Int, height: Int, children: view(), ...div) {
  <div
    style.position="absolute"
    style.left="{100.0 * x / F64(cloth_width)}%"
    style.top="{100.0 * y / F64(cloth_height)}%"
    style.width="{100.0 * F64(width) / F64(cloth_width)}%"
    style.height="{100.0 * F64(height) / F64(cloth_height)}%"
    ...
  >
    children()
  </div>
}
