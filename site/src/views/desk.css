.desk { display: flex; align-items: center; gap: 12px 14px; min-height: 92px }
.attendant { flex: none; width: 64px; border-radius: 50% }
.cap-badge { fill: var(--yellow) }

.remark {
  flex: 1;
  display: flex;
  align-items: center;
  min-height: 64px;
  margin: 0;
  padding: 8px 16px;
  border-radius: 4px 14px 14px 14px;
  background: #1d223b;
  font-size: 1rem;
  line-height: 1.35;
}

@media (max-width: 860px) {
  .desk { flex-wrap: wrap }
  .attendant { width: 46px }
  .remark { flex-basis: 70%; min-height: 76px; padding: 6px 12px; font-size: 0.875rem }
}
