// The first screen, which is the queue for staff, and their own notebook for a student.
import ../../src/home
import ./layout { Shell }
import ./my_notebook { MyNotebook }
import ./queue_view { QueueView }

view HomeScreen() at "/" in Shell {
  live screen = await Server.home.screen()

  match @screen {
    :waiting => <Waiting/>
    :student(opened, cancellable) => <MyNotebook opened={opened} cancellable={cancellable}/>
    :staff(queue) => <QueueView queue={queue}/>
  }
}

view Waiting() {
  <h1>"You're nearly in"</h1>
  <p class="empty">
    "Ask your instructor or an assistant to enroll you. Your notebook will appear here as soon as they do."
  </p>
}
