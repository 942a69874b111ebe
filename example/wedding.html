<!doctype html>
<meta charset="utf-8">
<title>Wedding dinner</title>
<h1>Wedding dinner</h1>

<section class="course">
  <h2 class="course-name">Starter</h2>
  <div class="dish">
    <h3 class="dish-name">Roast Tomato Soup</h3>
    <p>With a swirl of basil</p>
    <span class="label">Vegan</span> <span class="label">No nuts</span>
  </div>
</section>

<section class="course">
  <h2 class="course-name">Dessert</h2>
  <div class="dish">
    <h3 class="dish-name">Lemon sorbet</h3>
    <span class="label">GF</span>
  </div>
</section>

<p class="no-promise">GF means gluten-free.</p>
