// The addresses of the pages that links and accepted forms lead to.

pub fn of_production(id: Str) -> Href { "/productions/{id}" }

pub fn of_scene(production: Str, id: Str) -> Href { "/productions/{production}/scenes/{id}" }
