pub fn since_of(matter: Matter) -> Moment {
  match matter {
    :reliance(dependency) => dependency.question?.since else panic("it's listed as a question")
    :month(overdue) => overdue.since
  }
}
