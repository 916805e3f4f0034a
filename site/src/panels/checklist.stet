// The verdict, and the findings that lead to it.
import icons { Icon }
import ../rules/findings { Finding, Tone }
import ../state/editor
import ../state/playback

live found = findings.list(editor.review)

pub view Verdict() {
  live warnings = @found.count(finding => finding.tone == :caution)
  live tone: Tone = if not editor.is_accepted {
    :fault
  } else if @warnings > 0 {
    :caution
  } else {
    :good
  }

  <p class="verdict tone-{@tone.name}" role="status">
    <ToneIcon tone={@tone}/>
    match @tone {
      :fault => "Not accepted"
      :caution => "Accepted, with {@warnings.with_noun("warning", "warnings")}"
      :good => "Accepted"
    }
  </p>
}

pub view Checklist() {
  <ul class="findings" aria-label="Checks">
    // A row stays with its finding as others come and go, since its button may be in mid-click.
    for i, finding in @found
        key (finding.topic(), @found[..i].count(it => it.topic() == finding.topic())) {
      <li class="tone-{finding.tone.name}">
        <ToneIcon tone={finding.tone}/>
        <div>
          <strong>{finding.title}</strong>
          <p>{finding.detail}</p>
        </div>
        if finding.angle is some(angle) {
          <button
            class="small"
            aria-label="Show: {finding.title}"
            on.click={playback.show_angle(angle)}
          >
            "Show"
          </button>
        }
      </li>
    }
  </ul>
}

view ToneIcon(tone: Tone) {
  <span class="tone-icon">
    match tone {
      :fault => <Icon name={icons.circle_x}/>
      :caution => <Icon name={icons.triangle_alert}/>
      :good => <Icon name={icons.circle_check}/>
    }
  </span>
}
