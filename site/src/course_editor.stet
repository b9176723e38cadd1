// Entering a course, changing one, and copying one to another day. Each form has an Autosave,
// since the page wouldn't keep the checkpoints by itself.
import drafts
import editing { Draft }
import router
import time { Date }
import ../../src/courses { CourseDetails }
import ../../src/estates
import ./course_fields { CourseFields }
import ./layout { Shell }

view NewCourse() at "/courses/new" in Shell {
  live estates = await Server.estates.map()
  var draft = Draft<CourseDetails>.blank()

  <title>"New course"</title>
  <Heading title="New course"/>
  <form edits={edit @draft} key={"new"} on.submit={show(await Server.courses.add(form))}>
    <drafts.Autosave name="course"/>
    <CourseFields draft={edit @draft} estates={@estates} on.cancel={router.push("/courses")}/>
  </form>
}

view CopyCourse(id: Text) at "/courses/{id}/copy" in Shell {
  live estates = await Server.estates.map()
  live original = await Server.courses.one(id)
  var draft = Draft<CourseDetails>.blank().preset((edit new) => new.set(@original.details))

  <title>"Copy a course"</title>
  <Heading title="Copy {@original.details.name}"/>
  <form edits={edit @draft} key={id} on.submit={show(await Server.courses.add(form))}>
    <drafts.Autosave name="course"/>
    <CourseFields draft={edit @draft} estates={@estates} on.cancel={show(id)}/>
  </form>
}

// `date` suggests a day to move the course to.
view EditCourse(id: Text, date: Date? = none) at "/courses/{id}/edit" in Shell {
  live estates = await Server.estates.map()
  live course = await Server.courses.one(id)
  var draft =
    Draft.of(@course.details).preset((edit new) => if date is some(day) { new.date.set(day) })

  <title>"Edit a course"</title>
  <Heading title="Edit {@course.details.name}"/>
  <form
    edits={edit @draft}
    key={id}
    on.submit={
      await Server.courses.change(id, form)
      show(id)
    }
  >
    <drafts.Autosave name="course"/>
    <CourseFields draft={edit @draft} estates={@estates} on.cancel={show(id)}/>
  </form>
}

fn show(id: Text) { router.push("/courses/{id}") }

view Heading(title: Str) {
  <header>
    <hgroup>
      <h1>{title}</h1>
      <p>"Choose a date, and then pick the checkpoints on the map, from start to finish."</p>
    </hgroup>
  </header>
}
