import ../archive

pub view Unsaved() {
  if archive.has_save_failed {
    <p class="unsaved" role="alert">
      "Your record couldn't be saved. Its latest changes may be lost when you close this page."
    </p>
  }
}
