// The notice for a change that isn't used.
import ../drawing/faults { words_for }
import ../rules/corner_points { Setting }
import ../state/refusal { Refusal }

// Under a slider, it's only for a refusal that's `about` that slider's setting.
pub view RefusalNotice(about: Setting? = none) {
  live shown = if about is none or refusal.latest?.setting() == about {
    refusal.latest
  } else {
    none
  }

  task reveal_notice {
    run while @shown is not none
    restart on refusal.count

    Window.scroll_into_view("refusal")
  }

  // A new element is read out again.
  if @shown is some(why) {
    <p class="alert warning" role="alert" id="refusal" key={refusal.count}>{explain(why)}</p>
  }
}

fn explain(why: Refusal) -> Text {
  match why {
    :not_set(setting, :not_kept) => "That {setting.name} couldn’t be saved, so it isn’t in use."
    :not_set(setting, :breaks_limit(fault, tried)) =>
      "That {setting.name} would break a limit, so it isn’t in use. {words_for(fault, tried)}"
    :not_restored => "The original banking couldn’t be saved, so it hasn’t been restored."
  }
}
