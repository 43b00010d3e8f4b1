test "twins that an earlier release saved are both offered, as they were typed" {
  all = [
    Place { id: "a", name: "Rhône", trail: ["a"] },
    Place { id: "b", name: "Châteauneuf-du-Pape", trail: ["a", "b"] },
    Place { id: "c", name: "Chateauneuf du Pape", trail: ["a", "c"] },
  ]

  expect matching(choices(all), "Chateauneuf du Pape").map(option => option.label)
    == ["Rhône › Châteauneuf-du-Pape", "Rhône › Chateauneuf du Pape"]
}
