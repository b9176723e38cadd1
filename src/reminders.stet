// The Ask button on a course's page. An export's address is made from its file and its name, so
// this file and chasing.stet keep their old names for the tabs that are still open.
import server/backend { After, Staff }
import ./account_mail
import ./asks { AskingOne }

export mutation send(_: Staff, course_id: Text, owner_id: Text) -> After<AskingOne, ()> {
  account_mail.check_can_send()
  After(AskingOne { about: :course(course_id), owner_id })
}
