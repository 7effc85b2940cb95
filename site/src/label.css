.label {
  grid-area: label;
  padding-top: 1.5rem;
  background: var(--airmail) top / 100% 8px no-repeat var(--cream);
  rotate: -1.2deg;
}

h2 {
  margin: -0.5rem 0 0;
  font-size: 1.55rem;
  line-height: 1.15;
}

p {
  margin: 0;
}

.note {
  line-height: 1.45;
}

.post,
ol {
  display: flex;
  flex-wrap: wrap;
  align-items: center;
  gap: 0.1rem 0.5rem;
}

ol {
  margin: 0;
  padding: 0;
  list-style: none;
  font-size: 0.8rem;
  line-height: 1.15;
}

li {
  display: flex;
  align-items: center;
  gap: 0.2rem;
  margin: 0;
}

.postmark {
  color: var(--postmark);
}

.later .postmark {
  border-style: dashed;
}

.next .postmark {
  background: var(--gold);
  box-shadow: 0 0 0 1px;
}

.collected .postmark {
  border-color: var(--postmark);
  background: var(--postmark);
  color: #fff;
}

.score {
  display: flex;
  margin: 0;
  padding-top: 0.7rem;
  border-top: 2px dashed #d6c6a5;
}

.score div {
  flex: 1;
}

.score dd {
  margin: 0;
  font: 700 1.7rem/1.1 var(--typewriter);
}

/* Beside the parcel in a low window, a label with a route has no height to spare. */
@media (height < 42rem) {
  .label {
    gap: 0.4rem;
    padding-bottom: 0.7rem;
  }
}

@media (width < 44rem), (aspect-ratio < 1), (height < 38rem) {
  .label {
    grid-template: "number score" "name score" "note note" "post post" / 1fr auto;
    gap: 0 0.5rem;
    padding: 0.55rem 0.8rem;
    background: var(--cream);
    rotate: none;
  }

  h2 {
    grid-area: name;
    margin: 0;
    font-size: 1.15rem;
  }

  .note {
    grid-area: note;
    margin-top: 0.2rem;
    font-size: 0.85rem;
    line-height: 1.3;
  }

  .post {
    grid-area: post;
    margin-top: 0.15rem;
  }

  .score {
    grid-area: score;
    gap: 0.7rem;
    padding: 0;
    border: 0;
    text-align: center;
  }

  .score dd {
    font-size: 1.25rem;
  }
}

/* On a small phone that's on its side, the label has less than half of the width. In a very low
   window, it would otherwise push the stage off the screen. */
@media (height < 38rem) and (34rem <= width < 44rem) and (aspect-ratio >= 1),
  (height < 21rem) and (44rem <= width < 50rem) {
  .label {
    padding: 0.25rem 0.55rem;
  }

  h2,
  .score dd {
    font-size: 0.95rem;
  }

  .eyebrow,
  .kind,
  .score dt {
    font-size: 0.7rem;
    letter-spacing: 0;
  }

  .note {
    font-size: 0.75rem;
    line-height: 1.2;
  }

  .post {
    margin-top: 0;
    row-gap: 0;
  }

  .score {
    gap: 0.4rem;
  }
}
