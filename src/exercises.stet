// The routes that set up an exercise.
import json { Json }
import server/http { Created, Reply, Request, Response, SignedIn }
import server/verbs { Verbs }
import ./state { database, Title }

pub fn add_routes(edit router: http.Router<Text>) { router.write("POST /exercises", create) }

data NewExercise is Json { title: Title }
data Summary is Json { id: Text, title: Text }

fn create(caller: SignedIn<Text>, request: Request, new: NewExercise) -> Response {
  database.write(request, caller, (state, tx) => {
    id = state.add_exercise(edit tx, new.title)
    Created(Summary { id, title: new.title }).respond()
  })
}
