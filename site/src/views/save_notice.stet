// Stet's own notice would lie over the hand, so each screen makes room for this one.
import ../charts
import ../noises
import ../session

pub view SaveNotice() {
  if session.has_failed_to_save or charts.has_failed_to_save or noises.has_failed_to_save {
    <p role="alert">"Couldn't save"</p>
  }
}
