// The style that's being worked on.
import ../rules/looks
import ../shape/route

pub var style = looks.first()

live hair = @style.hair
pub live routes = route.routes(@hair)
