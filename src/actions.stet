// What can be advised, and how urgent it is.

// When attempts call for different actions, the payment takes the most urgent. So `retry`, which is
// the least urgent, needs every attempt to agree.
pub table Action | urgency: Int {
  retry          | 0
  done           | 1
  wait           | 2
  inquire        | 3
  reverse        | 4
  escalate       | 5
}
