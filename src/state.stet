// The stored data, and the rules that every change to it follows.
import server/attachments
import server/private_rows { Private }
import server/saved_state { Tx }
import server/store
import ./diagram { Diagram }
import ./words { Title }

pub const max_productions = 100  // for each supervisor
pub const max_scenes = 1_000     // for each production
pub const max_crew = 1_000       // for each production

pub data Production { supervisor: Text, title: Private<Title> }
pub data ProductionIndexes { supervisor: store.Index<Text> }

pub ProductionIndexes is store.Indexes<Text, Production> {
  fn add_keys(edit self, _id: Text, production: Production) {
    @supervisor.add(production.supervisor)
  }
}

pub data CrewIndexes { member: store.Index<Text> }

pub CrewIndexes is store.Indexes<(Text, Text), Private<Text>> {
  fn add_keys(edit self, key: (Text, Text), _name: Private<Text>) { @member.add(key.1) }
}

pub data Photo { file: attachments.File, media_type: Text }

// `revision` rises with each edit, which is how open pages learn of one.
pub data Scene { title: Title, diagram: Diagram, photo: Photo? = none, revision: Int = 0 }

// The owner of each `Private` is its production's id. Only access.stet opens one for a caller.
pub type State {
  pub productions: store.Table<Text, Production, store.InMemory, ProductionIndexes> = store.Table(),

  // The crew's names, by production and member.
  pub crew: store.Table<(Text, Text), Private<Text>, store.InMemory, CrewIndexes> = store.Table(),

  // By production and id.
  pub scenes: store.Table<(Text, Text), Private<Scene>> = store.Table(),

  // The id of what each form added, by its sender and its `repeats.fingerprint`.
  pub receipts: store.Table<(Text, Text), Text> = store.Table(),
}

pub State is store.Tables

pub const database = saved_state.Database<State>.new()

pub fn State.is_supervisor(self, member: Str, production: Str) -> Bool {
  claim result == (@productions.row(production)?.supervisor == member)

  @productions.get(production) is some(row) and row.supervisor == member
}

pub fn State.is_crew(self, member: Str, production: Str) -> Bool {
  claim result == (@crew.row((production, member)) is not none)

  @crew.has((production, member))
}

// The ids of the productions that a member may see.
pub fn State.productions_of(self, member: Str) -> List<Text> {
  claim every id: Text {
    result.has(id) == (@is_supervisor(member, id) or @is_crew(member, id))
  }

  @productions.all_with_key(it => it.supervisor, member).keys()
    + @crew.all_with_key(it => it.member, member).keys().map(key => key.0)
}

pub fn State.remove_production(edit self, production: Str) {
  // A new table won't compile until it's listed here. The receipts stay, for repeats of old forms.
  State { productions: _, crew: _, scenes: _, receipts: _ } = self
  @productions.remove(production)
  _ = @crew.remove_range(:under(production))
  _ = @scenes.remove_range(:under(production))
}

pub State is saved_state.Stored {
  keeps_members = true
  keeps_files = true

  fn rules(before: State, after: State, edit tx: Tx) {
    // A new table won't compile until it's listed here. Give it a rule.
    State { productions, crew, scenes, receipts } = after

    own_productions = productions.all_changes(before.productions, (_, was, now) => {
      (was?.supervisor else tx.user_id) == tx.user_id
        and (now?.supervisor else tx.user_id) == tx.user_id
    })

    kept_productions = tx.keeps_rule("only its supervisor changes a production", own_productions)
    proved require kept_productions

    own_crew = crew.all_changes(before.crew, ((production, member), _, now) => {
      before.is_supervisor(tx.user_id, production) or (member == tx.user_id and now is none)
    })

    kept_crew = tx.keeps_rule("the supervisor chooses the crew, who may only leave", own_crew)
    proved require kept_crew

    own_scenes = scenes.all_changes(before.scenes, ((production, _), _, _) => {
      before.is_supervisor(tx.user_id, production)
    })

    kept_scenes = tx.keeps_rule("only the supervisor changes a scene", own_scenes)
    proved require kept_scenes

    // A row's owner decides who can open it.
    true_owners = productions.all_changes(
      before.productions,
      (id, _, now) => (now?.title.owner else id) == id,
    )
      and crew.all_changes(before.crew, ((id, _), _, now) => (now?.owner else id) == id)
      and scenes.all_changes(before.scenes, ((id, _), _, now) => (now?.owner else id) == id)

    kept_owners = tx.keeps_rule("a row is owned by the production that it's under", true_owners)
    proved require kept_owners

    // Otherwise a deleted production's scenes and photos would stay, and its crew would be let in.
    no_strays = productions.all_changes(before.productions, (id, _, now) => {
      now is not none or (crew.count_under(id) == 0 and scenes.count_under(id) == 0)
    })

    kept_whole = tx.keeps_rule("no crew or scene outlasts its production", no_strays)
    proved require kept_whole

    is_announced = scenes.all_changes(before.scenes, ((production, _), was, now) => {
      reader = private_rows.read_as(production)
      match (was?.read(reader), now?.read(reader)) {
        (some(earlier), some(later)) => later.revision > earlier.revision
        else => true
      }
    })

    kept_revisions = tx.keeps_rule("each edit to a scene raises its revision", is_announced)
    proved require kept_revisions

    // Otherwise a form could add something again.
    only_new_receipts = receipts.all_changes(before.receipts, ((sender, _), was, _) => {
      sender == tx.user_id and was is none
    })

    kept_receipts =
      tx.keeps_rule("a receipt is its sender's, and is kept for good", only_new_receipts)
    proved require kept_receipts

    tx.guard_rule(
      "a production's scenes are within the quota",
      scenes.all_changes(
        before.scenes,
        ((production, _), _, _) => scenes.count_under(production) <= max_scenes,
      ),
      message: "This production has no room for another scene.",
    )

    tx.guard_rule(
      "a crew is within the quota",
      crew.all_changes(
        before.crew,
        ((production, _), _, _) => crew.count_under(production) <= max_crew,
      ),
      message: "This production's crew is full.",
    )

    tx.guard_rule(
      "a supervisor's productions are within the quota",
      productions.count_by(it => it.supervisor, tx.user_id) <= max_productions,
      message: "You have too many productions. Delete one first.",
    )
  }
}
