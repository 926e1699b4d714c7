import ./samples { founding }

fn company() -> Chart { Chart.empty().after(founding()) }

expect team_under(company(), "cto") == ["cto", "lead", "dev"]
expect team_under(company(), "dev") == ["dev"]
expect team_under(company(), "ceo").size == 5
