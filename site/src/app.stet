// The page: it finds a GPU, and then moves and draws the world on each frame.
import browser
import gpu
import graphics
import shading { vec2 }
import widgets/toasts { ToastList }
import widgets/tooltips { Tooltips }
import ./draw/picture
import ./ui/aim
import ./ui/commands
import ./ui/fleet { Fleet, VanCard }
import ./ui/help { Help }
import ./ui/compare_parks { CompareParks }
import ./ui/map { IslandMap }
import ./ui/panels
import ./ui/plans_sheet { PlansSheet }
import ./ui/pointer
import ./ui/questions { Asking }
import ./ui/session
import ./ui/stop_card { StopCard }
import ./ui/tool_marks
import ./ui/toolbar { Toolbar }

// No control removes a stop or replaces the island, except by way of the answer to a question.
claim never uses session.remove_stop except [questions.agree]
claim never uses session.start_again except [questions.agree]

// Nor does any put a plan to use, without first seeing whether it has to ask.
claim never uses session.use_plan except [questions.agree, questions.ask_to_use]

var has_gpu: Bool? = none

// A browser may take its GPU away, as after a long sleep, and then have none for a while.
task find_gpu {
  loop {
    @has_gpu = await gpu.start()
    if @has_gpu == true {
      await gpu.lost()
      @has_gpu = none
    }

    await sleep(2s)
  }
}

// The island goes with the GPU, and won't hear a finger lift while it's away.
task forget_touches {
  restart on @has_gpu

  pointer.forget_gesture()
  aim.clear()
}

task play {
  run while @has_gpu == true and map.screen is some(canvas)

  var last_frame = await Window.next_frame()
  loop {
    now = await Window.next_frame()
    graphics.resize_to_display(canvas)

    // A hidden tab gets no frames, so the gap is limited.
    size = vec2(F32(max(canvas.client_width, 1)), F32(max(canvas.client_height, 1)))
    session.advance(min(now - last_frame, 250.0) / 1000.0, size)
    last_frame = now
    picture.draw(canvas, session.world, session.camera.shown(), tool_marks.to_show())
  }
}

view Page() {
  <main class="light" on.keydown={commands.press(event)}>
    if @has_gpu == false {
      <p class="panel no-gpu" role="alert">"This page needs a browser with WebGPU."</p>
    } else {
      <IslandMap/>
      <panels.Title/>
      <Fleet/>
      <panels.Legend/>
      <Toolbar/>
      <panels.Controls/>
      <SelectedCard/>
    }
    if commands.sheet == :compare_parks { <CompareParks on.close={commands.show(none)}/> }
    if commands.sheet == :plans { <PlansSheet on.close={commands.show(none)}/> }
    if commands.sheet == :help { <Help on.close={commands.show(none)}/> }
    if questions.asked is some(question) { <Asking question={question}/> }
    <ToastList/>
    <Tooltips/>
  </main>
}

view SelectedCard() {
  match session.selection {
    :nothing => {}
    :stop(id) => if session.world.town.stops.get(id) is some(stop) {
      <StopCard key={id} id={id} stop={stop}/>
    }
    :van(flavor) => <VanCard key={flavor} flavor={flavor}/>
  }
}
