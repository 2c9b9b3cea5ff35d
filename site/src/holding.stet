// Holds news back while someone has a clip in hand. Almost anything that changes above a slider can
// push it out from under their thumb.

var is_held = false

// News waits for as long as this is drawn.
pub view Hold() {
  task hold {
    @is_held = true
    on_exit(() => @is_held = false)
    await until false
  }
}

// Its value follows `latest`, except during a hold.
pub helper steady<T: Owned + Copy + Equal>(latest: T) {
  var before_hold = copy latest
  pub live value: T = if @is_held { @before_hold } else { latest }

  task follow {
    run while not @is_held
    restart on latest

    @before_hold = latest
  }
}
