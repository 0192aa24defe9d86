// Saying that a parcel is back with its sender, and answering that.
import calls
import widgets/dialog
import ../../src/desk { Duty }
import ../../src/returns { Question }

pub view SayBackButton(duty: Duty) {
  <button
    on.click={
      detail = "Say so if it came back, or never left. It stays in the mail until its recipient or a steward agrees."
      if await dialog.confirm(
        "Is {duty.board_name} back with you?",
        detail: detail,
        accept: "Ask them to agree",
      ) {
        await Server.returns.say_back(duty.board_id)
      }
    }
  >
    "It's back with me"
  </button>
}

pub view ReturnQuestion(board_id: Text, question: Question, may_answer: Bool) {
  live decision = calls.deciding_on(question)

  <div class="alert warning">
    <div class="stack">
      <p>
        "{question.sender} says that it's back with them, or never left. That awaits an answer."
      </p>
      if may_answer {
        <div class="row">
          <button
            on.click={
              detail = "{question.sender} will hold it again. {question.recipient}'s loan goes back to the head of the line, unless their account is disabled."
              if await dialog.confirm(
                "Is it back with {question.sender}?",
                detail: detail,
                accept: "Return it",
              ) {
                await Server.returns.agree(board_id, @decision.seen)
              }
            }
          >
            "Agree"
          </button>
          <button on.click={await Server.returns.decline(board_id, @decision.seen)}>
            "Decline"
          </button>
        </div>
      }
    </div>
  </div>
}
