тэгшитгэл	broader	алгебр
