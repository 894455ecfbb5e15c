алгебр	broader	математик
геометр	broader	математик
арифметик	broader	математик
бутархай	broader	арифметик

# Another donor put these two the other way around, which makes a loop.
арифметик	broader	бутархай
