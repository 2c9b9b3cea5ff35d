// What the server saves, and the rules that it follows. Rows are held in memory, and each change is
// synced to a log on disk before the reply is sent.
import server/members
import server/private_rows { Private }
import server/saved_state
import server/store
import ../share/brief { Brief }
import ../share/cut { Clip, fits, running_time }
import ../share/cutting_rules
import ../share/footage { Prose, Title }
import ../share/scoring { Percent }
import ./review
import ./roles { Role }

// A form shows the message that follows each `where`.
pub type UserName = Text
  where not it.is_blank() and it.char_count() <= 100, "Enter a name of up to 100 characters."

pub type Stage = draft | open | closed

// `since` is when the contest reached its stage.
pub data Contest { mentor_id: Text, brief: Brief, stage: Stage = :draft, since: Moment }

// An editor's work in progress, which may be any length. Elsewhere it's just called work. This
// type, its table and the calls in bench.stet keep the word bench, since they're saved or sent.
pub data Bench { clips: List<Clip> }

// A cut that has been handed in. Its score is saved so that no list has to screen it again.
pub data Entry { title: Title, clips: List<Clip>, score: Percent, handed_in: Moment }

// A mentor's note to an editor, and the cut that it's about.
pub data Note { text: Prose, about: List<Clip> }

// A contest's id, and then an editor's.
pub type EditorKey = (Text, Text)

// A private row belongs to its editor, and only access.stet and the invariants can look inside it.
pub type State {
  // By user id. Show these to others. Email addresses are only for mentors.
  pub names: store.Table<Text, UserName> = store.Table(),
  pub contests: store.Table<Text, Contest> = store.Table(),  // by id
  pub benches: store.Table<EditorKey, Private<Bench>> = store.Table(),
  pub entries: store.Table<EditorKey, Private<Entry>> = store.Table(),
  pub notes: store.Table<EditorKey, Private<Note>> = store.Table(),
}

pub State is store.Tables

pub const database = saved_state.Database<State>.new()

// Users sign in with an email address that they've shown is theirs. Their session is in a cookie.
pub const store_options: saved_state.Options = saved_state.Options {
  members: members.Options {
    token_transport: :cookie,
    names: :confirmed_emails,
    // So that an admin who leaves can be removed by another. Any admin can then demote or disable
    // the rest.
    top_role: Role.admin.rank(),
  },
}

pub State is saved_state.Stored {
  keeps_members = true
  keeps_jobs = true
  staff_role = Role.mentor.rank()  // The lowest rank for an export that takes `Staff`.

  // This runs after every change, whichever mutation, job or sign-up made it. If a rule is broken,
  // nothing is saved. state.tests breaks each one on purpose.
  fn rules(before: State, after: State, edit tx: saved_state.Tx) {
    // A new table won't compile until it's listed here.
    State { names, contests, benches, entries, notes } = after

    only_own_name = names.all_changes(before.names, (member_id, _, _) => member_id == tx.user_id)
    tx.guard_rule(
      "only a mentor can set someone else's name",
      only_own_name or tx.role >= Role.mentor.rank(),
    )

    // ## Contests

    set_by_mentor = contests.all_new_values(
      before.contests,
      contest => contest.mentor_id,
      id => id == tx.user_id and tx.role >= Role.mentor.rank(),
    )
    kept_set_by_mentor = tx.keeps_rule("only a mentor sets a contest, as themselves", set_by_mentor)
    proved require kept_set_by_mentor

    own_contests = contests.all_old_rows(before.contests, it => it.mentor_id == tx.user_id)
    kept_own_contests = tx.keeps_rule("only its mentor changes a contest", own_contests)
    proved require kept_own_contests

    same_footage = contests.all_changes(before.contests, (_, old_contest, new_contest) => {
      previous = old_contest else return true
      previous.stage == :draft or new_contest?.brief == previous.brief
    })

    kept_same_footage = tx.keeps_rule("a brief is fixed once its contest opens", same_footage)
    proved require kept_same_footage

    moves_on = contests.all_changes(before.contests, (_, old_contest, new_contest) => {
      may_move(old_contest?.stage, new_contest?.stage)
    })

    kept_moves_on = tx.keeps_rule("a contest is drafted, opened and closed, in turn", moves_on)
    proved require kept_moves_on

    // ## Cuts

    own_benches = benches.all_changes(before.benches, ((id, editor_id), _, bench) => {
      editor_id == tx.user_id
        and (bench is none or bench?.owner == editor_id)
        and before.contests.get(id)?.stage == :open
    })

    kept_own_benches =
      tx.keeps_rule("only its editor changes work in progress, until the close", own_benches)
    proved require kept_own_benches

    own_entries = entries.all_changes(before.entries, ((id, editor_id), _, entry) => {
      editor_id == tx.user_id
        and (entry is none or entry?.owner == editor_id)
        and before.contests.get(id)?.mentor_id != editor_id
    })

    kept_own_entries =
      tx.keeps_rule("only its editor changes a cut, and a mentor can't enter", own_entries)
    proved require kept_own_entries

    while_open = entries.all_changes(before.entries, ((id, _), _, _) => {
      before.contests.get(id)?.stage == :open
    })

    kept_while_open = tx.keeps_rule("cuts only change while their contest is open", while_open)
    proved require kept_while_open

    // ## Notes

    by_mentor = notes.all_changes(before.notes, ((id, editor_id), _, note) => {
      before.contests.get(id)?.mentor_id == tx.user_id
        and (note is none or note?.owner == editor_id)
    })

    kept_by_mentor = tx.keeps_rule("only a contest's mentor writes its notes", by_mentor)
    proved require kept_by_mentor
  }

  // These run after every change too. They also run on all of the saved rows when a new version
  // first starts, and it doesn't start unless they hold.
  fn invariants(before: State, after: State, edit checks: saved_state.Checks) {
    is_sound = after.contests.all_new_values(
      before.contests,
      contest => copy contest.brief,
      brief => review.mistake(brief) is none,
    )
    kept_is_sound = checks.keeps_rule("the parts of a brief agree with one another", is_sound)
    proved require kept_is_sound

    is_work_sound = after.benches.all_changes(before.benches, ((id, _), _, bench) => {
      stored = bench else return true
      after.contests.get(id) is some(contest)
        and stored.read(private_rows.read_as(stored.owner)) is some(work)
        and fits(contest.brief, work.clips)
    })

    kept_is_work_sound = checks.keeps_rule("work in progress fits its brief", is_work_sound)
    proved require kept_is_work_sound

    // A score is saved, while its chart and marks are worked out afresh. So this also stops a
    // version whose viewer would give any saved cut another score.
    are_fair = after.entries.all_changes(before.entries, ((id, _), _, entry) => {
      stored = entry else return true
      after.contests.get(id) is some(contest)
        and stored.read(private_rows.read_as(stored.owner)) is some(handed_in)
        and is_fair(contest.brief, handed_in)
    })

    kept_are_fair = checks.keeps_rule("a cut fits its brief, and has the viewer's score", are_fair)
    proved require kept_are_fair
  }
}

fn is_fair(brief: Brief, entry: Entry) -> Bool {
  fits(brief, entry.clips)
    and brief.assignment.shortest <= running_time(entry.clips) <= brief.assignment.longest
    and cutting_rules.are_kept(brief, entry.clips)
    and entry.score == scoring.score(brief, entry.clips)
}

// A stage of none is for a contest that doesn't exist.
fn may_move(from: Stage?, to: Stage?) -> Bool {
  match (from, to) {
    (none, some(:draft)) | (some(:draft), none) => true
    (some(:draft), some(:open)) | (some(:open), some(:closed)) => true
    else => from == to
  }
}
