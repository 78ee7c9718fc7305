.stops { overflow-y: auto }

.stop {
  display: flex;
  flex-wrap: wrap;
  align-items: center;
  justify-content: end;
  gap: 4px 10px;
  margin-top: 4px;
  padding: 6px 8px 6px 12px;
  border: 1px solid #d9988a;
  border-radius: 12px;
  background: #fff5f0;
  color: #7a2416;
  font-size: 0.85rem;
  line-height: 1.3;
  color-scheme: light;
}

.stop p { flex: 1 1 11em; margin: 0 }

/* Several offers go under the words. */
.stop:has(> :nth-child(4)) p { flex-basis: 85% }

.stop small { max-width: 11em; color: inherit }
.stop small.long { max-width: 17em }
.stop button { flex: none; background: #a23a26; color: #fff }
