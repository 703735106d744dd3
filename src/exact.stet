// Recipes that give back every sample as it was, for rare events that no imitation fits.
import ./days { Layout }
import ./metrics
import ./recipes { Model }
import ./recording { is_made_from, record_days }
import ./rounding { Range }

// Whether each nonzero sample is an incident's, with no error, and all that's ordinary is 0.
pub spec fn is_exact(recipe: recipes.Series, original: metrics.Series) -> Bool {
  recipe.layout.error == 0
    and every hour in 0..24 { recipe.layout.is_quiet[hour] }
    and every day in recipe.days {
      day.flags()
        == original.values.map(value => value != 0)[
          original.start_of_day(day.number)..original.start_of_day(day.number + 1)
        ]
    }
}

// Remakes a recipe so that it gives every sample as it was. Each nonzero one becomes an
// incident with no error, which leaves every hour quiet and nothing to imitate.
pub fn made_exact(recipe: recipes.Series, original: metrics.Series) -> recipes.Series {
  proved require is_made_from(recipe, original) and recipe.is_sound()
  proved require original.values.has(0)
  claim is_made_from(result, original) and result.is_sound() and is_exact(result, original)
  claim result.name == recipe.name and result.places == recipe.places
  claim result.layout.kind == recipe.layout.kind

  layout = Layout {
    ..recipe.layout,
    error: 0,
    usual: Range { low: 0, high: 0 },
    is_quiet: [true; 24],
  }

  recipes.Series {
    name: recipe.name,
    places: recipe.places,
    layout,
    models: [Model.blank()],
    days: record_days(layout, original, original.values.map(value => value != 0)),
  }
}
