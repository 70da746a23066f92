// Proves that replies don't depend on other divers' logs. Nothing calls this code.
import error
import server/private_rows { Private }
import ./access { Viewer }
import ./catches { CatchView, NewCatch }
import ./logbook { Catch }
import ./state { State }
import ./table_views { TableList, TableView }

// The routes that are covered. GET /catches isn't, since a proof can't tell which rows are on a
// page.
pub type Call =
  | show_catch(id: Text)
  | add_catch(id: Text, new: NewCatch, role: Int)
  | correct_catch(id: Text, new: NewCatch)
  | delete_catch(id: Text)
  | list_tables
  | show_table(id: Text)

type Outcome =
  | one_catch(CatchView)
  | deleted
  | all_tables(TableList)
  | one_table(TableView)
  | refused(error.Error)

fn outcome_of(take state: State, viewer: Viewer, call: Call, now: Moment) -> Outcome {
  // allow(lost-edit): only the reply is compared
  reply_to(edit state, viewer, call, now) catch refusal { :refused(refusal) }
}

fn reply_to(edit state: State, viewer: Viewer, call: Call, now: Moment) -> Outcome {
  match call {
    :show_catch(id) => :one_catch(catches.show_for(state, viewer, id))
    :add_catch(id, new, role) => :one_catch(catches.add_for(edit state, viewer, id, new, now, role))
    :correct_catch(id, new) => :one_catch(catches.correct_for(edit state, viewer, id, new, now))
    :delete_catch(id) => {
      catches.delete_for(edit state, viewer, id)
      :deleted
    }
    :list_tables => :all_tables(table_views.list_view(state))
    :show_table(id) => :one_table(table_views.full_view(state, id))
  }
}

// Adding, changing or removing another diver's catch makes no difference to the viewer's reply.
// `fails nothing` makes sure that refusals are compared too.
pub fn other_log_changes_no_reply(
  edit state: State,
  viewer: Viewer,
  call: Call,
  now: Moment,
  other_diver: Str,
  id: Str,
  other_catch: Catch?,
) -> ProofOnly<Bool> fails nothing {
  claim result

  if other_diver == viewer.id() { return proof_only(true) }

  before = outcome_of(copy state, viewer, call, now)
  match other_catch {
    some(logged) => state.catches.put((other_diver, id), Private(other_diver, logged))
    none => state.catches.remove((other_diver, id))
  }

  after = outcome_of(copy state, viewer, call, now)
  proof_only(identical(before, after))
}
