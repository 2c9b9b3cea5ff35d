import server/scenarios { served_routes }
import ./main { play }

// A proof only covers the export that it calls, so this fails when one is added without a proof.
test "each export about contests has a proof that it keeps the secrets" with scenarios {
  play(() => {
    proved = """
      bench/apply bench/clips
      contests/close contests/create contests/delete contests/list contests/load_sample
      contests/one contests/open contests/reuse
      entries/addresses entries/hand_in entries/mine entries/standings entries/withdraw
      notes/about notes/mine notes/save
      records/to_beat
      setup/add_shot setup/remove_shot setup/save_assignment setup/save_shot setup/save_story
      """

    exports =
      served_routes().filter_map(((_, path)) => path.strip_prefix("/_calls/").map(it => Text(it)))

    // The rest are for accounts, or are Stet's own.
    about_contests = exports.filter(
      it => it.cut('/').0 is not "account" | "people" | "reset" | "live" | "session" | "sign_out"
    )
    expect about_contests.sorted().join(" ") == proved.replace("\n", " ")
  })
}
