// Where a lecturer steps through one student's attempt.
import icons { Icon }
import locale
import ../../src/replay { Frame, Happening }
import ./digits { WithNumbers }
import ./layout { BackLink, Shell, StatusBadge }
import ./replay_frame { FrameView }

view ReplayScreen(id: Text, student_id: Text) at "/problems/{id}/attempts/{student_id}" in Shell {
  live attempt = await Server.replay.one(id, student_id)
  live last = @attempt.frames.size - 1
  var position = 0

  <title>"{@attempt.student}: {@attempt.title}"</title>
  <BackLink href="/problems/{id}">{@attempt.title}</BackLink>
  <header>
    <hgroup>
      <h1>"{@attempt.student}'s attempt"</h1>
      <p>"Started {locale.date_time(@attempt.frames[0].at)}"</p>
    </hgroup>
    <StatusBadge status={@attempt.status}/>
  </header>
  <dl class="stats">
    <div><dt>"Moves"</dt><dd>"{@attempt.tally.moves}"</dd></div>
    <div><dt>"Slips"</dt><dd>"{@attempt.tally.slips}"</dd></div>
    <div><dt>"Hints"</dt><dd>"{@attempt.tally.hints}"</dd></div>
    <div><dt>"Undos"</dt><dd>"{@attempt.tally.undos}"</dd></div>
  </dl>
  <div class="replay">
    <div class="card stack stage">
      <Controls position={edit @position} last={@last}/>
      <FrameView
        frame={@attempt.frames[@position]}
        is_finish={@position == @last and @attempt.status is :finished}
      />
    </div>
    <Timeline frames={@attempt.frames} position={edit @position}/>
  </div>
}

view Controls(edit position: Int, last: Int) {
  var is_playing = false

  task play {
    run while @is_playing

    if @position == last { @position = 0 }
    while @position < last {
      await sleep(2s)
      @position = min(@position + 1, last)
    }

    @is_playing = false
  }

  <div class="row controls">
    <button class="primary" disabled={last == 0} on.click={@is_playing = not @is_playing}>
      <Icon name={if @is_playing { icons.pause } else { icons.play }}/>
      if @is_playing { "Pause" } else { "Play" }
    </button>
    <button class="icon" aria-label="Previous" disabled={@position == 0} on.click={@position -= 1}>
      <Icon name={icons.chevron_left}/>
    </button>
    <button class="icon" aria-label="Next" disabled={@position == last} on.click={@position += 1}>
      <Icon name={icons.chevron_right}/>
    </button>
    <input type="range" aria-label="Position" min="0" max={last} value={edit @position}/>
    <output class="muted number">"{@position + 1} of {last + 1}"</output>
  </div>
}

view Timeline(frames: [Frame], edit position: Int) {
  <ol class="timeline" aria-label="Timeline">
    for i, frame in frames key i {
      <li>
        <button class="plain" aria-current={if i == @position { "step" }} on.click={@position = i}>
          <Headline happening={frame.happening}/>
          <small class="muted number">{elapsed(frame.at - frames[0].at)}</small>
        </button>
      </li>
    }
  </ol>
}

view Headline(happening: Happening) {
  match happening {
    :started => <span class="badge">"Start"</span>
    :moved(step) => {
      <span class="badge success">"Move"</span>
      <span class="math"><WithNumbers text={step.move.symbols()}/></span>
    }
    :slipped(slip, _) => {
      <span class="badge danger">"Slip"</span>
      <span class="math"><WithNumbers text={slip.move.symbols()}/></span>
    }
    :hinted(hint) => {
      <span class="badge warning">"Hint"</span>
      <span class="math"><WithNumbers text={hint.move.symbols()}/></span>
    }
    :undid(_) => <span class="badge">"Undo"</span>
  }
}

// Homework may be picked up again days later.
fn elapsed(time: Duration) -> Text {
  seconds = max(time.ms(), 0) / 1_000
  (minutes, hours) = (seconds / 60, seconds / 3_600)
  if hours >= 24 { return "{hours / 24} d {hours % 24} h" }
  if hours >= 1 { "{hours} h {minutes % 60} min" } else { "{minutes}:{(seconds % 60).zero_pad(2)}" }
}
