.conditions span { white-space: nowrap }
