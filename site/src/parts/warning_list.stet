// What a draft is warned of, which rules/warnings.stet decides.
import ../rules/warnings { Warning }
import ../words { Voice }

pub view WarningList(warnings: List<Warning>, voice: Voice) {
  for i, sentence in words.warn_of(warnings, voice) key i {
    <p class="alert warning" role="status">{sentence}</p>
  }
}
