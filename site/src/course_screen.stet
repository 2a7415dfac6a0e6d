// The course's chain of steps.
import ../../src/course
import ./layout { Shell }

view CourseScreen() at "/course" in Shell {
  live outline = await Server.course.outline()

  <title>"Course"</title>
  <h1>{@outline.settings.title}</h1>
  if @outline.chain.is_empty() { <p class="empty">"The course has no steps yet."</p> }
}
