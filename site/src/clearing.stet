// The window on the forest, which has the carpet below and any marks above.
import browser
import ./canvas { keep_drawn }
import ./forest
import ./grid { columns, rows }
import ./marks { Marks, Overlay }
import ./moss

pub view Clearing(marks: Marks, children: view()) {
  <div class="clearing">
    <Moss/>
    <Overlay
      id="marks"
      class.lit={marks is :spotlight(_) | :verdict(_, _)}
      marks={marks}
      cell_pixels={10}
      aria-hidden="true"
    />
    children()
  </div>
}

view Moss() {
  task draw {
    restart on forest.carpet

    await next_draw()
    await keep_drawn(document.element("canvas#moss"), pen => {
      bytes = Uint8ClampedArray(Uint32Array(moss.pixels(forest.carpet)).buffer)
      pen.put_image_data(ImageData(bytes, moss.width), -moss.border, -moss.border)
    })
  }

  <canvas
    id="moss"
    width={columns * moss.cell_pixels}
    height={rows * moss.cell_pixels}
    role="img"
    aria-label="An even carpet of green flecks"
  ></canvas>
}
